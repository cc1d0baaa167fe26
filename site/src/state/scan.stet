// A picture that lies under the sheet, to plot points over. It stays for every fragment, since one
// scan often has several, but it isn't saved.

pub type Width = Decimal(1) where 10.0 <= it <= 2000.0, "must be from 10 to 2000 mm"

// Its middle is at the sheet's origin.
pub data Scan { file: File, width: Width }

pub var laid: Scan? = none

pub fn lay(file: File, width: Width) { @laid = Scan { file, width } }
pub fn put_away() { @laid = none }

pub fn Scan.width_mm(self) -> F64 { F64(@width.units) / 10.0 }
