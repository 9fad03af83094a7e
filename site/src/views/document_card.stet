// One of the three documents, to open from a file, paste in or edit.
import browser
import icons { Icon }
import uploads
import extra/code_view
import widgets/dialog
import ../files/sheet { Problem }
import ../files/study { Document }
import ./reading { Reading }

const most_problems_listed = 5

// `loaded` is the text that's being compared now. The children say how the document is written.
pub view DocumentCard(
  title: Str,
  edit document: Document,
  loaded: Str,
  reading: Reading,
  children: view(),
) {
  var refusal: Text? = none

  action open(files: List<File>) {
    restart if running

    @refusal = none
    [file] = files else {
      @refusal = "Choose one file at a time."
      return
    }

    name = Files.name(file)
    if Files.size(file) > sheet.max_bytes {
      @refusal = "{name} is over {sheet.max_bytes / 1000} KB, so it wasn't opened."
    } else if await Files.read_text(file) is some(text) {
      if @document.text != loaded
          and not @document.text.is_blank()
          and not await dialog.confirm(
            "Replace your edits with {name}?",
            accept: "Replace",
            is_destructive: true,
          ) {
        return
      }

      // A text field has only one kind of line ending.
      @document = Document { name, text: text.replace("\r\n", "\n").replace("\r", "\n") }
    } else {
      @refusal = "{name} wasn't opened. Save it from your spreadsheet as “CSV UTF-8”."
    }
  }

  <uploads.DropZone class="sheet document" role="group" aria-label={title} on.files={open(value)}>
    <header>
      <h3>{title}</h3>
      <uploads.FileButton
        class="small"
        aria-label="Open {title}"
        accept=".csv,.tsv,.txt"
        multiple={false}
        on.files={open(value)}
      >
        <Icon name={icons.folder_open}/>"Open"
      </uploads.FileButton>
      <button
        class="small"
        aria-label="Download {title}"
        on.click={Files.download(File([@document.text], "{title}.csv"))}
      >
        <Icon name={icons.download}/>"Download"
      </button>
    </header>
    if @refusal is some(message) { <p class="alert danger" role="alert">{message}</p> }
    <input
      aria-label="{title} name"
      placeholder="Its name, for the proposal"
      value={edit @document.name}
    />
    <code_view.CodeField
      aria-label="{title} text"
      value={edit @document.text}
      marks={marks(@document.text, reading)}
      on.input={@refusal = none}
    />
    <ul class="reading" aria-live="polite">
      match reading {
        :good(summary, warnings) => {
          <li class="good"><Icon name={icons.check}/>{summary}</li>
          for i, warning in warnings key i { <li class="caution">{warning}</li> }
        }
        :waiting => <li class="muted">"This will be checked once the diagram can be read."</li>
        :bad(problems) => <Problems problems={problems}/>
      }
    </ul>
    <div class="format">children()</div>
  </uploads.DropZone>
}

view Problems(problems: List<Problem>) {
  for i, problem in problems[..min(problems.size, most_problems_listed)] key i {
    <li class="bad">"Line {problem.line}: {problem.message}"</li>
  }
  if problems.size > most_problems_listed {
    <li class="bad">"And {problems.size - most_problems_listed} more."</li>
  }
}

fn marks(text: Str, reading: Reading) -> List<code_view.Mark> {
  :bad(problems) = reading else return []
  lines = text.lines()
  problems.filter_map(problem => code_view.Mark {
    line: problem.line,
    start: 0,
    end: (try lines.get(problem.line - 1)).size,
  })
}
