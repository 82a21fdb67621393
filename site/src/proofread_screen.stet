// Where a writer pastes an article, and has each listed name in it checked.
import calls
import icons { Icon }
import storage
import ../../share/reports { Meaning, Mention, Report }
import ../../src/proofreading { Article }
import ./layout { copy_text, Shell }

view ProofreadScreen() at "/proofread" in Shell {
  // The page only keeps a field's text by itself, and there's no field while it's being checked.
  live kept = storage.slot("article", Text(""), area: :session)
  live article = @kept.value
  var is_checking = false

  <title>"Check an article"</title>
  <header>
    <hgroup>
      <h1>"Check an article"</h1>
      <p>"Only listed places are checked. The server doesn't keep your text."</p>
    </hgroup>
    if @is_checking {
      <button on.click={@is_checking = false}>"Edit the text"</button>
      <button class="primary" on.click={await copy_text(@article, "Copied the article")}>
        <Icon name={icons.copy_icon}/> "Copy the text"
      </button>
    }
  </header>
  if @is_checking and Article.of(@article) is some(text) {
    <Checked article={text} on.correct={@kept.set(value)}/>
  } else {
    <form on.submit={@is_checking = true}>
      <textarea
        class="article"
        lang="cy"
        aria-label="Article"
        placeholder="Paste an article here."
        required
        value={@article}
        on.input={@kept.set(value)}
      ></textarea>
      if Article.of(@article) is none {
        <p class="alert warning">"That's too long. Check it a part at a time."</p>
      }
      <p>
        <button class="primary" disabled={Article.of(@article) is none}>"Check the names"</button>
      </p>
    </form>
  }
}

view Checked(article: Article, on.correct: Text) {
  live latest = Server.proofreading.report(article)

  // After a correction the old report stays, with its buttons off, so the page keeps its place.
  live report = calls.keep_previous(@latest)

  if @report.value is some(report) {
    <div class="form-and-preview">
      <p class="article proof" lang="cy">
        for i, mention in report.mentions key i {
          {mention.before}
          <mark class="is-{mention.mark.name}">{mention.text}</mark>
        }
        {report.rest}
      </p>
      <aside class="stack">
        <h2 role="status">{summary(report)}</h2>
        for i, mention in report.mentions key i {
          if mention.mark is :right { continue }
          <Doubt
            mention={mention}
            is_stale={@latest is none}
            on.use={on.correct(report.corrected(i, value))}
          />
        }
      </aside>
    </div>
  }
}

fn summary(report: Report) -> Text {
  if report.mentions.is_empty() { return "No listed names were found" }
  found = "{report.mentions.size.with_noun("name", "names")} found"
  doubts = report.mentions.count(mention => mention.mark is not :right)
  if doubts == 0 { "{found}, nothing to correct" } else { "{found}, {doubts} to look at" }
}

view Doubt(mention: Mention, is_stale: Bool, on.use: Text) {
  <div class="card doubt">
    <p><mark class="welsh is-{mention.mark.name}" lang="cy">{mention.text}</mark></p>
    for meaning in mention.meanings key meaning.place_id {
      <div class="row meaning">
        <span>
          <a lang="cy" href="/names/{meaning.place_id}" target="_blank">{meaning.spelling}</a>
          if meaning.other_name is some(other) {
            <small class="other-name">"{other.text} is {other.kind.phrase}."</small>
          }
          <small class="muted">{remark(meaning, mention)}</small>
        </span>
        if meaning.has_correction() {
          <button class="end" disabled={is_stale} on.click={on.use(meaning.wanted)}>
            "Use “{meaning.wanted}”"
          </button>
        } else if meaning.mark is not :right {
          <div class="usual">
            "The paper writes " <b class="welsh" lang="cy">{meaning.wanted}</b>
          </div>
        }
      </div>
    }
  </div>
}

fn remark(meaning: Meaning, mention: Mention) -> Text {
  this_place = if meaning.area.is_empty() { "this place" } else { "this place ({meaning.area})" }
  match meaning.mark {
    :right => "It's right if you mean {this_place}."
    :doubtful if meaning.is_quoted => {
      which = if mention.meanings.size > 1 { "If you mean {this_place}. " } else { "" }
      "{which}A title may be left unchanged on purpose."
    }
    :doubtful if meaning.other_name is not none =>
      "It may mean {this_place}, or belong to a club or a firm."
    :doubtful => "It has changed, but not after a word in the tables. Grammar may call for that."
    :wrong => if mention.meanings.size > 1 { "If you mean {this_place}." } else { meaning.area }
  }
}
