// Charts that several files' tests use.

pub const pond = """
  ..........
  ..........
  ..........
  ..........
  ..........
  ..........
  """

pub const bays = """
  ##..##...#
  ##..###..#
  ..........
  <<<<<<<<<<
  <<<<<<<<<<
  ##########
  """
