// Tables of names that the cases of several rules share.

pub const carex_table = """
  name,relation,target
  Carex,group,
  Carex flacca,species,
  Carex hirta,species,
  Carex nigra,species,
  Carex panicea,species,
  """
