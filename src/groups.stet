// Finds the prints that may be one, for the scientist to review together. A group joins nothing.
import ../share/measures { Foot }
import ./records { Day, Report, Sighting }
import ./rhythm { Place, StepLength }
import ./trail { Print }

pub data Measurement { key id: Text, ranger_id: Text, sighting: Sighting }

// A print, with its reports.
pub data Member { print: Print, reports: List<Measurement> }

pub type Doubt = apart | two_names | one_rangers_day | other_foot

// `members` are in their order along the line, and `id` and `place` are those of the first. A group
// with no doubts is clear.
pub data Group {
  key id: Text,
  place: Place,
  name: Text?,
  members: List<Member>,
  doubts: List<Doubt>,
}

pub fn Group.report_ids(self) -> List<Text> { @members.flat_map(member => member.print.report_ids) }

// The groups that have an unnamed print, in their order along the line.
pub fn of(prints: [Print], reports: Map<Text, Report>, print_length: StepLength) -> List<Group> {
  (lefts, rights) = (members_of(prints, reports, :left), members_of(prints, reports, :right))
  found = of_one_foot(lefts, rights, print_length) + of_one_foot(rights, lefts, print_length)
  found.sorted_by(group => group.place.at)
}

// One foot's prints, in their order along the line.
fn members_of(prints: [Print], reports: Map<Text, Report>, foot: Foot) -> List<Member> {
  in_order = prints.filter(print => print.place.foot == foot).sorted_by(print => print.place.at)
  in_order.map(print => Member(print, reports))
}

fn Member.new(print: Print, saved: Map<Text, Report>) -> Member {
  reports = print.report_ids.map(id => {
    Measurement { id, ranger_id: saved[id].ranger_id, sighting: saved[id].sighting }
  })

  Member { print, reports }
}

fn Member.at(self) -> Int { @print.place.at }

fn of_one_foot(own: [Member], others: [Member], print_length: StepLength) -> List<Group> {
  var found = List<Group>(), start = 0
  for end in 1..=own.size {
    if end < own.size and own[end].at() - own[end - 1].at() < 2 * print_length { continue }
    members = own[start..end]
    if members.any(member => member.print.name is none) {
      found.push(Group(members, others, print_length))
    }

    start = end
  }

  found
}

fn Group.new(members: [Member], others: [Member], print_length: StepLength) -> Group {
  Group {
    id: members[0].print.id,
    place: members[0].print.place,
    name: members.filter_map(member => member.print.name).first(),
    members,
    doubts: Doubt.all.filter(doubt => applies(doubt, members, others, print_length)),
  }
}

// `others` are the other foot's prints.
fn applies(doubt: Doubt, members: [Member], others: [Member], print_length: StepLength) -> Bool {
  match doubt {
    :apart => members[members.size - 1].at() - members[0].at() >= print_length
    :two_names => members.count(member => member.print.name is not none) >= 2
    :one_rangers_day => share_a_day(members)
    :other_foot => members.any(member => overlaps_any(member.at(), others, print_length))
  }
}

// Whether one ranger reported two of these prints for one day.
fn share_a_day(members: [Member]) -> Bool {
  var earlier = Set<(Text, Day)>()
  for member in members {
    days = member.reports.map(report => (report.ranger_id, report.sighting.seen_on))
    if days.any(day => earlier.has(day)) { return true }
    earlier.extend(days)
  }

  false
}

fn overlaps_any(at: Int, in_order: [Member], print_length: StepLength) -> Bool {
  next = in_order.partition_point(other => other.at() <= at - print_length)
  next < in_order.size and in_order[next].at() < at + print_length
}
