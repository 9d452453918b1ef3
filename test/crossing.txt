# Up to 1950 the transfers make four brackets, and each has partners in both of the later mergers.
1850-01-01 found Oberhausen + Niederdorf + Grosswangen + Mühlhausen + Waldkirch + Steinmaur + Lindenberg + Kirchdorf + Schönenberg + Rothenburg + Neuendorf + Hochwald
1900-01-01 transfer Waldkirch -> Mühlhausen
1900-01-01 transfer Steinmaur -> Neuendorf
1900-01-01 transfer Neuendorf -> Niederdorf
1900-01-01 transfer Niederdorf -> Rothenburg
1900-01-01 transfer Oberhausen -> Lindenberg
1900-01-01 transfer Lindenberg -> Kirchdorf
1900-01-01 transfer Kirchdorf -> Hochwald
1900-01-01 transfer Schönenberg -> Grosswangen
2000-01-01 merge Waldkirch + Lindenberg + Hochwald + Rothenburg + Grosswangen + Niederdorf -> Waldkirch
2000-01-01 merge Oberhausen + Kirchdorf + Mühlhausen + Steinmaur + Schönenberg + Neuendorf -> Oberhausen
