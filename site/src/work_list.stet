// The planned crosses as a spreadsheet, to take to the greenhouse.
import csv
import ../../src/board { CrossRow }

pub fn download(crosses: [CrossRow]) {
  var sheet = csv.Writer.for_people(',', [:words, :words])
  sheet.write_row([
    "Seed parent", "Pollen parent", "Curators", "Flag", "Pollinated", "Note", "Agreed by",
  ])
  for cross in crosses {
    sheet.write_row([
      cross.seed.name,
      cross.pollen.name,
      cross.curators,
      cross.kin.warning?.relation else "",
      if cross.is_pollinated { "yes" } else { "no" },
      cross.note,
      cross.agreed_by,
    ])
  }

  // Excel needs the mark at the start to read the file as UTF-8.
  Files.download(Files.from_bytes("crosses.csv", "text/csv", "\u{feff}{sheet.take_text()}"))
}
