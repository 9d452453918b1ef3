# An invented canton. Each line is a date, a change and, after a colon, an optional note.
title: Canton of Talberg

# The lake
1850-01-01 found Seedorf + Oberwil + Unterwil + Rebhalden + Fischbach + Moos
1893-01-01 merge Oberwil + Unterwil -> Wil
1911-04-01 transfer Moos -> Fischbach: the reed beds
1934-01-01 merge Seedorf + Fischbach -> Seedorf
1952-07-01 rename Wil -> Wil am See
1972-01-01 merge Wil am See + Rebhalden -> Rebwil
2011-01-01 merge Seedorf + Rebwil + Moos -> Seeland

# The upper valley
1850-01-01 found Hochtal + Brunnen + Egg + Sankt Jost
1872-06-15 divide Hochtal -> Sonnseite + Schattseite: after the dispute over the alp
1911-04-01 merge Schattseite + Brunnen -> Brunnental
1961-01-01 merge Egg + Sonnseite -> Sonnegg
1998-01-01 transfer Sankt Jost -> Sonnegg: the pass road

# The town
1850-01-01 found Talberg + Vorstadt + Mühlau + Rüti
1893-01-01 merge Talberg + Vorstadt -> Talberg
1934-01-01 divide Rüti -> Rüti + Neurüti
1972-01-01 merge Talberg + Mühlau + Neurüti -> Talberg

# The French-speaking border
1850-01-01 found Les Prés + Villars + Châtel
1952-07-01 rename Villars -> Villars-le-Pont
2011-01-01 merge Les Prés + Villars-le-Pont -> Valprés

1850-01-01 found Aesch + Lindach
1885-01-01 merge Aesch + Lindach -> Lindaesch
1947-01-01 divide Lindaesch -> Aesch + Lindach
