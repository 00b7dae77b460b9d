// The saved plates, with the newest first.
import locale
import ./shelf
import ./survey { Survey }

pub view PlateList() {
  if shelf.unreadable_count > 0 {
    <p class="alert warning">
      "{shelf.unreadable_count.with_noun("saved plate", "saved plates")} couldn’t be read. Open a backup if you have one."
    </p>
  }
  <ul aria-label="Your plates">
    for (id, plate) in shelf.newest_first key id {
      survey = Survey(plate.sounding)
      <li>
        <button class="plain" on.click={shelf.open(id)}>
          <strong>{plate.title()}</strong>
          <span>"Begun {locale.moment_date(plate.begun)}"</span>
          <span class="progress">
            "{survey.confirmed_rows()} of {survey.rows.size} rows confirmed, {survey.suspects.size + survey.strays.size} to judge"
          </span>
        </button>
      </li>
    }
  </ul>
}
