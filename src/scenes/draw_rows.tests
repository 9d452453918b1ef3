// Which changes share a row of the picture.
import server/scenarios
import ./readings { rows_seen }
import ./registers { reform, tangle }
import ./tool { saved_band, with_tool }

test "three mergers of one day share a row, whatever the options" with scenarios {
  with_tool(() => {
    expect rows_seen(saved_band(reform, each("", "--only Zell", "--trace Egg"))) == [
      "1850-01-01 dot dot dot dot dot dot",
      "1850-01-01*",
      "1900-01-01 arrow",
      "1920-01-01 arrow",
      "2011-01-01 dot dot dot",
      "2011-01-01*",
    ]
  })
}

test "every kind of change shares its day's row, before, between and after the dates"
    with scenarios {
  input = """
    1850-01-01 found Au + Egg + Moos + Ried + Wil + Zell
    1900-01-01 merge Au + Egg -> Auegg
    1900-01-01 divide Moos -> Ost + West
    1900-01-01 rename Ried -> Rüti
    1900-01-01 transfer Wil -> Zell: a field
    1950-01-01 merge Auegg + Ost + West + Rüti + Wil + Zell -> Tal
    """
  with_tool(() => {
    rows = rows_seen(saved_band(input, each("", "--from 1920-01-01", "--to 1880-01-01")))
    expect rows.filter(row => row.starts_with("1900")) == ["1900-01-01 Auegg Ost Rüti West arrow"]
  })
}

test "lineages side by side share a day's row, and the next day has its own" with scenarios {
  input = """
    1850-01-01 found Au + Egg + Moos + Ried + Wil + Zell
    1900-01-01 merge Au + Egg -> Nord
    1900-01-01 merge Moos + Ried -> Süd
    1900-01-02 merge Nord + Süd -> Tal
    1900-01-01 merge Wil + Zell -> See
    """
  with_tool(() => {
    expect rows_seen(saved_band(input, "--to 1950-01-01"))[2..]
      == ["1900-01-01 Nord See Süd", "1900-01-02 Tal", "1950-01-01*"]
  })
}

test "a day's foundings have their own row, above its changes" with scenarios {
  input = """
    1850-01-01 found Au + Egg
    1850-01-01 found Moos + Ried
    1900-01-01 merge Au + Egg -> Nord
    1900-01-01 found Neu
    1900-01-01 merge Moos + Ried -> Süd
    1950-01-01 merge Nord + Süd + Neu -> Tal
    """
  with_tool(() => {
    expect rows_seen(saved_band(input))[2..]
      == ["1900-01-01 Neu", "1900-01-01 Nord Süd", "1950-01-01 dot", "1950-01-01*"]
  })
}

test "divisions of one day are level even if their lines then cross" with scenarios {
  with_tool(() => {
    band = saved_band(tangle.utf8_lossy())
    expect band.drawings[0].strokes.any(stroke => stroke.kind is :crossing)
    expect rows_seen(band).filter(row => row.starts_with("1910"))
      == ["1910-01-01 Oberberg Oberried Obertal Unterberg Unterried Untertal"]
  })
}
