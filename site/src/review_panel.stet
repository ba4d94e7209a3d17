// The groups that have an unnamed print, for the scientist to tick and confirm.
import calls { Seen }
import extra/data_table/pagination { Pagination }
import widgets/toasts
import ../../src/confirming { Ticked }
import ../../src/groups { Group }
import ../../src/prints
import ../../src/reviews { Review }
import ../../src/surveys { Survey }
import ./group_row { GroupRow }
import ./naming { next_names }

const page_size = 100

pub view ReviewPanel(survey: Survey, on.open: Text) {
  live review = Server.reviews.of(survey.trackway_id)

  if @review is some(loaded) {
    <GroupList survey={survey} review={loaded} on.open={on.open(value)}/>
  } else if @review.failure is some(failure) {
    <p class="alert danger" role="alert">{failure.message}</p>
  } else {
    <p class="empty" aria-busy="true">"Loading…"</p>
  }
}

view GroupList(survey: Survey, review: Review, on.open: Text) {
  var wanted_page = 1
  live page_count = max(review.groups.size.ceil_div(page_size), 1)

  // The last page goes once its prints have been named.
  live page = min(@wanted_page, @page_count)
  live shown = review.groups.chunk_up_to(@page - 1, page_size).list()

  // By id, each group as it was when it was ticked.
  var ticks = Map<Text, Group>()
  live ticked = with_names(survey, @shown.filter(group => @ticks.get(group.id) == group))

  // Otherwise a group that changed back would be ticked again.
  task drop_outdated_ticks {
    restart on review.groups

    @ticks.retain((_, group) => review.groups.has(group))
  }

  fn set_tick(group: Group, is_ticked: Bool) {
    if is_ticked { @ticks[group.id] = group } else { _ = @ticks.swap_remove(group.id) }
  }

  fn tick_all() {
    for group in @shown {
      if group.doubts.is_empty() { set_tick(group, true) }
    }
  }

  if review.groups.is_empty() {
    <p class="empty">"There's no print waiting for a name."</p>
  } else {
    <div class="row review-bar">
      <span class="muted" role="status">
        "{review.groups.size.with_noun("group", "groups")}, {@ticked.size} ticked"
        if @page_count > 1 { " on this page" }
      </span>
      <button class="end" on.click={tick_all()}>"Tick all"</button>
      <ConfirmButton trackway_id={survey.trackway_id} ticked={@ticked}/>
    </div>
  }
  <ul class="list review" tabindex="-1">
    for group in @shown {
      <GroupRow
        survey={survey}
        group={group}
        rangers={review.rangers}
        ticked_as={@ticked.first_where(it => it.group.id == group.id)?.name}
        on.tick={set_tick(group, value)}
        on.open={on.open(value)}
      />
    }
  </ul>
  if @page_count > 1 {
    <Pagination page={@page} page_count={@page_count} on.change={@wanted_page = value}/>
  }
}

// A group keeps its name if it has one, and the others get the next ones in turn.
fn with_names(survey: Survey, groups: [Group]) -> List<Ticked> {
  claim result.map(ticked => ticked.group) == groups

  offered = next_names(survey, groups.count(group => group.name is none))
  var ticked = List<Ticked>(), used = 0
  for group in groups {
    ticked.push(Ticked { group, name: group.name else offered[used] })
    if group.name is none { used += 1 }
  }

  ticked
}

pub view ConfirmButton(trackway_id: Text, ticked: List<Ticked>) {
  fn confirm() {
    // allow(unchecked-edit): A group that changes on screen loses its tick, and so isn't sent.
    count = await Server.prints.confirm(trackway_id, Seen.of(ticked))
    toasts.show("Confirmed {count.with_noun("print", "prints")}.", kind: :success)
  }

  <button class="primary" disabled={ticked.is_empty()} on.click={await confirm()}>"Confirm"</button>
}
