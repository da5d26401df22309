// A paper's open notices, which head its front page, and which an editor can tick off after a call.
import calls
import locale
import ../../share/outcomes { change_text }
import ../../src/notices { OpenNotice }
import ../../src/papers
import ./layout { Shell }

view NoticesScreen(id: Text) at "/papers/{id}/notices" in Shell {
  live paper = await Server.papers.profile(id)
  live unseen = await Server.notices.list(id)

  <title>"Notices for {@paper.details.name}"</title>
  <hgroup>
    <h1>"Notices for {@paper.details.name}"</h1>
    <p>"Tick these off once you've told the paper. They then leave its front page too."</p>
  </hgroup>
  if @unseen.is_empty() {
    <p class="empty">"This paper has seen every change."</p>
  } else {
    <Notices paper_id={id} shown={@unseen} title="Changes not yet seen" accept="Tick them off"/>
  }
}

pub view Notices(paper_id: Str, shown: List<OpenNotice>, title: Str, accept: Str) {
  // This keeps a notice that has only just appeared from being ticked off unread.
  live decision = calls.deciding_on(shown)

  <div class="card stack notices">
    <h2>{title}</h2>
    <ul class="list">
      for notice in shown key (notice.date, notice.number) {
        <li>
          <div>
            <a href="/runs/{paper_id}/{notice.run_number}">
              "{notice.kind}, {locale.date(notice.date)}"
            </a>
          </div>
          <strong>" {change_text(notice.old_puzzle, notice.outcome)}"</strong>
        </li>
      }
    </ul>
    <div class="row">
      <button class="primary" on.click={await Server.notices.tick_off(paper_id, @decision.seen)}>
        {accept}
      </button>
    </div>
  </div>
}
