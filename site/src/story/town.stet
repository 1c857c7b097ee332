import ../rules/register { Patch, Register }
import ./early_years
import ./later_years

pub const first_year = 1929
pub const this_year = 1974

// The register as the last clerk left it, with one dry correction of her own.
pub fn as_found() -> Register {
  var found = Register(early_years.lines + later_years.lines)
  found.paint(Patch { at: 0, event: :quill_appointed }) catch _ {
    panic("the first line is Miss Quill's")
  }

  found.let_dry()
  found
}
