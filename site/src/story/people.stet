// The register files everyone under the name that they were born with, so a person is the same
// person in every history.
pub table Person | first_name: Str | surname: Str | born: Int {
  edith          | "Edith"         | "Marsh"      | 1912
  walter         | "Walter"        | "Finch"      | 1908
  june           | "June"          | "Finch"      | 1937
  dora           | "Dora"          | "Bell"       | 1922
  stanley        | "Stanley"       | "Crake"      | 1916
  colin          | "Colin"         | "Crake"      | 1948
  tomasz         | "Tomasz"        | "Wolny"      | 1917
  halina         | "Halina"        | "Wolny"      | 1948
  nora           | "Nora"          | "Ash"        | 1917
  peter          | "Peter"         | "Ash"        | 1940
  robin          | "Robin"         | "Ash"        | 1968
  frank          | "Frank"         | "Sallow"     | 1921
  clement        | "Clement"       | "Baptiste"   | 1926
  ruth           | "Ruth"          | "Sallow"     | 1931
  josie          | "Josie"         | "Baptiste"   | 1960
  agnes          | "Agnes"         | "Thorne"     | 1892
}

pub fn Person.full_name(self) -> Text { "{@first_name} {@surname}" }
