title: District of Au
# A comment has a line of its own.
1850-01-01 found Au + Egg + Moos + Ried
1893-01-01 merge Au + Egg -> Au
1911-04-01 transfer Au -> Moos: a field
1952-07-01 rename Au -> Au am See
1972-01-01 divide Ried -> Oberried + Unterried
