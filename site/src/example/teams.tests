// Three teams' files, each with its own columns, for the example's gazetteer.
pub const clinic = """
  Province,District,Village,Households,Need
  Darwan,Shorab,Kariz,10,Health
  Darwan,Khoshdara,Aliabad,20,Health
  Darwan,Shorab,Deh Naw,5,Water
  """

pub const shelter = """
  HH;Settlement;District;Province;People;Need
  40;Kareez;Shorab;Darwan;280;Tents
  7;Deh Naw;Shorab;Darwan;49;Tents
  47;Total;;;329;
  """

pub const food = """
  Agency,District,Village,Families
  Convoy,Yakhchal,Kotal,about 40
  Convoy,Yakhchal,Barfak,8
  """
