// The plants files that the tests of several subjects share.

pub const header = "name,mother,father,score,first_flower,last_flower,flowers\n"
pub const record_header = "mother,father,status\n"

// Aka and Beni are full siblings, and Dai flowers too late for Aka.
pub const garden = header + """
  Old,,,,,,
  Older,,,,,,
  Aka,Old,Older,9,2027-03-01,2027-03-10,2
  Beni,Old,Older,8.5,2027-03-02,2027-03-20,2
  Chika,,,8,2027-03-05,2027-03-25,1
  Dai,,,7,2027-03-15,2027-03-30,2
  Emi,,,5,2027-03-08,2027-03-28,3
  """

// Aka and Beni are first cousins, related by 0.125. Aka and Ane are full siblings, related by 0.5.
pub const cousins = header + """
  Grandmother,,,,,,
  Grandfather,,,,,,
  Sister,Grandmother,Grandfather,,,,
  Brother,Grandmother,Grandfather,,,,
  Outsider,,,,,,
  Aka,Sister,Outsider,9,2027-03-01,2027-03-20,1
  Ane,Sister,Outsider,8,2027-03-01,2027-03-20,1
  Beni,,Brother,7,2027-03-01,2027-03-20,1
  Emi,,,1,2027-03-01,2027-03-20,1
  """

// Aki and Chie are half siblings, and Fuji flowers too late for Dai and Emi.
pub const greenhouse = header + """
  Old,,,,,,
  Aki,Old,,9,2027-03-01,2027-03-20,3
  Beni,,,8,2027-03-03,2027-03-22,3
  Chie,Old,,7.4,2027-03-05,2027-03-25,2
  Dai,,,6.6,2027-03-02,2027-03-09,2
  Emi,,,5.2,2027-03-08,2027-03-12,2
  Fuji,,,3.1,2027-03-15,2027-03-30,2
  """

// Aki shares one day with Beni, and three with Dai.
pub const tunnel = header + """
  Old,,,,,,
  Aki,Old,,9,2027-03-01,2027-03-10,3
  Beni,,,8,2027-03-10,2027-03-22,3
  Chie,Old,,7.4,2027-03-05,2027-03-25,2
  Dai,,,6.6,2027-03-08,2027-03-14,2
  Emi,,,5.2,2027-03-02,2027-03-11,2
  Fuji,,,3.1,2027-03-15,2027-03-30,2
  """
