// The collisions and their fixes, and anything else that's wrong.
import icons { Icon }
import ../rules/crossings
import ../rules/fix { Fix }
import ../rules/proposals
import ../rules/remedy { Proposal }
import ../rules/survey { Jam, Survey, letter }
import ../state/design
import ../rules/kitchen { Spot }
import ../state/door_animation
import ../state/viewing
import ./wording

pub view Checks() {
  live jams = design.surveyed.first_contacts()
  live cautions = wording.cautions(design.surveyed)

  <section class="part" aria-label="Door check" tabindex="-1">
    <div class="row">
      <h2>"Door check"</h2>
      <span
        class="badge end verdict"
        class.danger={@jams.size > 0}
        class.success={@jams.is_empty()}
        role="status"
      >
        if @jams.is_empty() {
          "No collisions"
        } else {
          {@jams.size.with_noun("collision", "collisions")}
        }
      </span>
    </div>
    for i, caution in @cautions key i {
      <p class="alert warning caution">{caution}</p>
    }
    if design.surveyed.pieces.is_empty() {
      <p class="muted">"Add some cabinets, and each door and drawer will be tried here."</p>
    } else if @jams.is_empty() {
      <p class="all-clear">
        <Icon name={icons.circle_check}/>"Every door and drawer opens all the way."
      </p>
    }
    for index, jam in @jams key jam.collision {
      <Finding survey={design.surveyed} jam={jam} index={index}/>
    }
  </section>
  <Crossings survey={design.surveyed}/>
}

view Crossings(survey: Survey) {
  live pairs = crossings.find(survey)

  if @pairs.is_empty() { return }
  <section class="part crossings">
    <h3>"Open one at a time"</h3>
    <p class="muted">
      "These cross paths if both are open at once, as is usual at a corner or across an aisle."
    </p>
    <ul>
      for i, pair in @pairs key i {
        <li>"{wording.name(survey, pair.0)} and {wording.lower_name(survey, pair.1)}"</li>
      }
    </ul>
  </section>
}

view Finding(survey: Survey, jam: Jam, index: Size) {
  live offered = proposals.find(survey.kitchen, jam.collision)

  <article class="finding">
    <button class="plain summary" data-tip="Show me" on.click={demonstrate(jam.collision.mover)}>
      <span class="letter">{letter(index)}</span>
      <strong>{wording.headline(survey, jam)}</strong>
      <span class="detail">{wording.detail(jam)}</span>
    </button>
    for i, proposal in @offered key i { <FixButton survey={survey} proposal={proposal}/> }
    if @offered.is_empty() {
      <p class="muted no-fix">
        "No small change was found that clears this without moving the sink or causing other trouble. Try moving one of them elsewhere."
      </p>
    }
  </article>
}

view FixButton(survey: Survey, proposal: Proposal) {
  (title, sentence) = wording.remedy(survey, proposal)
  others = proposal.fix.others_cleared()

  <button class="plain fix" on.click={apply(proposal.fix)}>
    <b>{title}</b>
    if others > 0 { <small>"clears {others} more"</small> }
    <span class="apply">"Apply"</span>
    <span class="sentence">{sentence}</span>
  </button>
}

// A wall's view can't show a drawer meeting something on the next wall.
fn demonstrate(mover: Spot) {
  viewing.show_tier((design.surveyed.piece(mover) else return).tier())
  if viewing.current is :wall(_) { viewing.show(:plan) }
  door_animation.try_out(mover)
  Window.scroll_into_view("drawing")
}

fn apply(fix: Fix) {
  if fix.before == design.kitchen { design.change_to(fix.after) }
}
