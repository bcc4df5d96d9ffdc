import ./fixtures { day, empty_yard, turbine_header }

test "a file of turbines is read as one of blades is" {
  var board = empty_yard()
  text = "\u{feff} Install_On ;Note;SITE;Model;Name\r\n2027-03-05;new;Far;O; t-1 \r\n;;;;\r\n"
  expect add_turbines(edit board, "{text}2027-03-02;;Near;K;'=2") == ["Note"]
  expect board.turbines.values().map(it => (it.name, it.model, it.site, it.install_on))
    == [("t-1", "O", "Far", day(4)), ("=2", "K", "Near", day(1))]
}

test "a file of turbines is refused at its first bad line, and then adds none" {
  (row, fault) = each(
    ("{"B".repeat(61)},K,Far,2027-03-05", Fault.bad_name("name")),
    ("B,K,,2027-03-05", Fault.bad_name("site")),
    ("B,Far,K,2027-03-05", Fault.unknown("model", "Far")),
    ("B,K,Far,3/5/2027", Fault.bad_date("install_on")),
    ("B,K,Far", Fault.not_csv),
  )

  var board = empty_yard()
  text = "{turbine_header}\nA,K,Far,2027-03-05\n,,,\n{row}\nC,Z,Far,2027-03-05"
  expect add_turbines(edit board, text) fails BadLine { line: 4, fault }
  expect board == empty_yard()
}
