// Where a geneticist brings in a studbook from a spreadsheet.
import calls
import router
import uploads
import widgets/toasts
import ../../src/importing
import ../../src/studbook { Curator }
import ./layout { Shell }

view ImportScreen() at "/plants/import" in Shell {
  live curators = await Server.studbook.curators()
  var sheet = ""

  fn open(files: [File]) {
    file = files.first() else return
    text =
      await Files.read_text(file) else fail calls.invalid("That file couldn't be read as text.")
    @sheet = text
  }

  fn send() {
    count = await Server.importing.add_sheet(@sheet)
    @sheet = ""
    toasts.show("Added {count.with_noun("plant", "plants")}.", kind: :success)
    router.push("/plants")
  }

  <title>"Import plants"</title>
  <h1>"Import plants"</h1>
  <div class="columns">
    <form class="wide" on.submit={await send()}>
      <label>
        "Rows from your spreadsheet"
        <textarea
          class="sheet"
          value={edit @sheet}
          placeholder="name,seed parent,pollen parent"
          required
        ></textarea>
      </label>
      <footer>
        <button class="primary">"Import"</button>
        <uploads.FileButton accept=".csv,.tsv,.txt" multiple={false} on.files={await open(value)}>
          "Open a CSV file"
        </uploads.FileButton>
        <button type="button" class="ghost" on.click={@sheet = example_for(@curators)}>
          "Fill in an example"
        </button>
      </footer>
    </form>
    <ColumnGuide/>
  </div>
}

view ColumnGuide() {
  <aside class="card stack">
    <h2>"The columns"</h2>
    <p class="muted">"The first line has the headings. Any that aren't listed here are ignored."</p>
    <ul class="list">
      <li><div>"name" <small>"Each plant's is different."</small></div></li>
      <li>
        <div>
          "seed parent, pollen parent"
          <small>
            "Leave both blank for a founder. Write “unknown” for a parent that nobody knows. If a plant has that name, it means that plant."
          </small>
        </div>
      </li>
      <li>
        <div>
          "cutting of"
          <small>
            "Optional. For a cutting, a division or a graft, name the plant that it was taken from, which may come later in the sheet. Leave its parents blank."
          </small>
        </div>
      </li>
      <li>
        <div>"curator" <small>"A name or an email address. Without one, it's you."</small></div>
      </li>
      <li><div>"living" <small>"Yes or no. Without it, yes."</small></div></li>
      <li>
        <div>"limit" <small>"The crosses that it can bear this season. Without it, 0."</small></div>
      </li>
      <li><div>"place, note" <small>"Both are optional."</small></div></li>
    </ul>
  </aside>
}

// A made-up collection, whose plants are dealt among three curators.
const example: Str = embed "example_studbook.csv"

fn example_for(curators: [Curator]) -> Text {
  var sheet: Text = example
  for number in 1..=3 {
    sheet = sheet.replace("CURATOR{number}", curators[number % curators.size].email)
  }

  sheet
}
