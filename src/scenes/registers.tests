// The registers that scenes of several subjects share.

pub const valley = """
  1850-01-01 found Wil + Äsch + Egg
  1900-01-01 merge Wil + Äsch -> Au: by decree
  1920-01-01 rename Au -> Aue
  """

pub const example: [u8] = embed "../../examples/talberg.txt"

pub const tangle: [u8] = embed "../../test/tangle.txt"

pub const long_crossing: [u8] = embed "../../test/crossing.txt"

pub const moor = """
  1850-01-01 found Au + Egg + Moos + Ried + Wil
  1880-01-01 transfer Au -> Wil: the mill
  1893-01-01 merge Au + Egg -> Au
  1911-04-01 transfer Au -> Moos: a field
  1920-01-01 transfer Ried -> Au
  1934-01-01 merge Moos + Ried -> Riedmoos
  1952-07-01 rename Au -> Au am See
  """

pub const reunion = """
  1947-01-01 divide Lindaesch -> Aesch + Lindach
  1850-01-01 found Aesch + Lindach
  1885-01-01 merge Aesch + Lindach -> Lindaesch
  1960-01-01 rename Lindach -> Lindau
  """

pub const reform = """
  1850-01-01 found Au + Egg + Moos + Ried + Wil + Zell
  1900-01-01 transfer Egg -> Moos
  1920-01-01 transfer Ried -> Wil
  2011-01-01 merge Au + Egg -> Nord
  2011-01-01 merge Moos + Ried -> Moos
  2011-01-01 merge Wil + Zell -> Süd
  """
