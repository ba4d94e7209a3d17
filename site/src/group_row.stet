// One group in the review. A clear one has a box, and a doubtful one is decided a print at a time.
import icons { Icon }
import ../../src/groups { Doubt, Group, Member }
import ../../src/surveys { Survey }
import ../../src/trail { Print }
import ./footprint { Footprint, look_of }
import ./joining { JoinButton, candidates, distance_between, overlap }
import ./naming { NameForm }
import ./wording

// `ticked_as` is the name that the group will have, or none if it isn't ticked.
pub view GroupRow(
  survey: Survey,
  group: Group,
  rangers: Map<Text, Text>,
  ticked_as: Text?,
  on.tick: Bool,
  on.open: Text,
) {
  live is_clear = group.doubts.is_empty()

  <li>
    if @is_clear {
      <label class="tick">
        <input
          type="checkbox"
          aria-label="The group with the {wording.foot_at(group.place.foot, group.place.at)}"
          checked={ticked_as is not none}
          on.change={on.tick(checked)}
        />
      </label>
    } else {
      <span class="tick"><Icon name={icons.triangle_alert} class="warning"/></span>
    }
    <div class="members">
      if not @is_clear {
        <p class="doubts warning">{group.doubts.map(reason_for).join(" ")}</p>
      }
      for member in group.members key member.print.id {
        <div class="member">
          <MemberDetails member={member} rangers={rangers} on.open={on.open(member.print.id)}/>
          if not @is_clear and member.print.name is none {
            <NameOrJoin survey={survey} group={group} print={member.print}/>
          }
        </div>
      }
    </div>
    if ticked_as is some(name) { <span class="badge primary new-name">{name}</span> }
  </li>
}

table reason_for(doubt: Doubt) -> Text {
  :apart           => "Two of these prints don't overlap."
  :two_names       => "Two of these prints have names."
  :one_rangers_day => "One ranger reported two of these prints for the same day."
  :other_foot      => "A print here overlaps one of the other foot."
}

view MemberDetails(member: Member, rangers: Map<Text, Text>, on.open) {
  live place = member.print.place

  <Footprint foot={@place.foot} look={look_of(member.print)}/>
  <div class="details">
    <button class="link" on.click={on.open()}>{wording.title_for(@place.foot, @place.at)}</button>
    if member.print.name is some(name) { " " <b>{name}</b> }
    for report in member.reports {
      <small>{wording.byline(rangers[report.ranger_id], report.sighting.seen_on)}</small>
      if not report.sighting.note.is_blank() { <q>{report.sighting.note}</q> }
    }
  </div>
}

view NameOrJoin(survey: Survey, group: Group, print: Print) {
  live overlapping = group.members.filter(it => overlap(survey, print, it.print))
  live nearest = candidates(survey, print, @overlapping.map(it => it.print)).first()

  if @nearest is some(other) {
    <span class="badge warning">
      "{distance_between(print, other)} cm from {other.name else "another"}"
    </span>
    // A decision on another print may name `other`, which makes this a new question, and not one
    // that has changed behind the scientist's back.
    <JoinButton
      survey={survey}
      print={print}
      other={other}
      key={(other.id, other.name, other.report_ids.size)}
    />
  } else {
    <NameForm survey={survey} print={print}/>
  }
}
