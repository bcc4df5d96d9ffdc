// Which dialog is open over the page.
import ./rules/blades { Name }

pub type Sheet = regroup(turbine: Name)

pub var current: Sheet? = none

pub fn open(sheet: Sheet) { @current = sheet }
pub fn close() { @current = none }
