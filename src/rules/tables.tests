// Tables of names that the cases of several rules share.

pub const carex_table = """
  name,relation,target
  Carex,group,
  Carex flacca,species,
  Carex hirta,species,
  Carex nigra,species,
  Carex panicea,species,
  """

// The subspecies has become a species. `row` is the name that the table has for it.
pub fn poa_table(row: Str = "Poa pratensis subsp. angustifolia") -> Text {
  """
    name,relation,target
    Poa,group,
    Poa pratensis,species,
    Poa angustifolia,species,
    {row},synonym,Poa angustifolia
    """
}
