# With the example, this makes a picture that has every kind of shape.
# Three villages share their halves out in a ring, so lines have to cross.
1850-01-01 found Ried + Tal + Berg
1910-01-01 divide Ried -> Oberried + Unterried
1910-01-01 divide Tal -> Obertal + Untertal
1910-01-01 divide Berg -> Oberberg + Unterberg
1930-01-01 merge Unterried + Obertal -> Riedtal
1930-01-01 merge Untertal + Oberberg -> Talbergen
1930-01-01 merge Unterberg + Oberried -> Bergried

# A late founding makes their bracket dashed.
1940-01-01 found Neudorf
1950-01-01 transfer Neudorf -> Riedtal
