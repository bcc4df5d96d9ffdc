// Which dialog is open over the page.
import ./rules/blades { Name }

pub type Sheet = regroup(turbine: Name) | blade(serial: Name) | new_blade

pub var current: Sheet? = none

pub fn open(sheet: Sheet) { @current = sheet }
pub fn close() { @current = none }
