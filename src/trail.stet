// Lays a trackway's prints along its line, and reads the gaps between them.
import ./gaps { Prediction, Reading }
import ./records { NamedPrint, Report }
import ./rhythm { Length, Place, Rhythm, StepLength }

// One print in the rock. `id` is that of its first report.
pub data Print { key id: Text, name: Text?, place: Place, report_ids: List<Text> }

// Two neighboring prints that aren't simply one step apart.
pub data Gap { from: Print, to: Print, reading: Reading }

// `is_too_sparse` says that there's no rhythm only because of the longest step.
pub data Trail { prints: List<Print>, rhythm: Rhythm?, is_too_sparse: Bool, gaps: List<Gap> }

pub fn prints_of(reports: Map<Text, Report>, named: Map<Text, NamedPrint>) -> List<Print> {
  // Reports are only put together if the scientist has said so, however close they are, and one
  // that's set aside is in no print.
  claim every print in result { belong_together(reports, print.report_ids) }

  // Every other report is in a print, and none counts twice.
  claim every id, report in reports {
    report.standing is :set_aside(_) or result.any(print => print.report_ids.has(id))
  }

  claim share_no_report(result)
  claim every print in result { print.report_ids.all_distinct(id => id) }

  // A print has all the reports that were put in it, and takes its place and its name from them.
  claim every print in result { is_whole(reports, print.report_ids) }
  claim every print in result { is_as_reported(reports, named, print) }

  var prints = List<Print>(), gathered = Map<Text, List<Text>>()
  for id, report in reports {
    invariant every print in prints {
      print.report_ids == [print.id]
        and reports.get(print.id)?.standing == some(:unnamed)
        and not _rest.has(print.id)
        and is_as_reported(reports, named, print)
    }

    invariant share_no_report(prints)
    invariant every print_id, ids in gathered {
      ids.size > 0 and ids.all_distinct(it => it) and every it in ids {
        reports.get(it)?.standing == some(:part_of(print_id)) and not _rest.has(it)
      }
    }

    invariant every done, it in reports {
      _rest.has(done) or match it.standing {
        :unnamed => prints.any(print => print.report_ids.has(done))
        :part_of(print_id) => gathered.get(print_id) is some(ids) and ids.has(done)
        :set_aside(_) => true
      }
    }

    match report.standing {
      :unnamed => prints.push(print_from(reports, [id], none))
      :part_of(print_id) => gathered.get_or_insert(print_id, []).push(id)
      :set_aside(_) => {}
    }
  }

  for print_id, ids in gathered {
    invariant every print in prints {
      belong_together(reports, print.report_ids)
        and print.report_ids.all_distinct(it => it)
        and is_whole(reports, print.report_ids)
        and is_as_reported(reports, named, print)
    }

    invariant share_no_report(prints)
    invariant every print in prints {
      every id in print.report_ids {
        if reports.get(id)?.standing is some(:part_of(done)) { not _rest.has(done) }
      }
    }

    invariant every id, report in reports {
      match report.standing {
        :unnamed => prints.any(print => print.report_ids.has(id))
        :part_of(it) => _rest.has(it) or prints.any(print => print.report_ids.has(id))
        :set_aside(_) => true
      }
    }

    prints.push(print_from(reports, ids, named[print_id].name))
  }

  prints
}

spec fn belong_together(reports: Map<Text, Report>, ids: [Text]) -> Bool {
  first = ids.first() else return false
  match reports.get(first)?.standing {
    some(:unnamed) => ids.size == 1
    some(:part_of(print_id)) => every id in ids {
      reports.get(id)?.standing == some(:part_of(print_id))
    }
    else => false
  }
}

spec fn share_no_report(prints: [Print]) -> Bool {
  every i, one in prints {
    every j, other in prints {
      i == j or not one.report_ids.any(id => other.report_ids.has(id))
    }
  }
}

spec fn is_whole(reports: Map<Text, Report>, ids: [Text]) -> Bool {
  first = ids.first() else return false
  every id, report in reports {
    if report.standing is :part_of(_) and reports.get(first)?.standing == some(report.standing) {
      ids.has(id)
    }
  }
}

spec fn is_as_reported(
  reports: Map<Text, Report>,
  named: Map<Text, NamedPrint>,
  print: Print,
) -> Bool {
  first = reports.get(print.id) else return false
  print.report_ids.first() == print.id
    and print.place.foot == first.sighting.foot
    and print.place.at
      == rhythm.median(print.report_ids.map(id => Length(reports[id].sighting.distance.units)))
    and print.name
      == if first.standing is :part_of(print_id) { named.get(print_id)?.name } else { none }
}

fn print_from(reports: Map<Text, Report>, report_ids: [Text], name: Text?) -> Print {
  id = report_ids[0]
  at = rhythm.median(report_ids.map(it => Length(reports[it].sighting.distance.units)))
  Print { id, name, place: Place { at, foot: reports[id].sighting.foot }, report_ids }
}

pub fn of(reported: [Print], print_length: StepLength, longest_step: StepLength) -> Trail {
  claim is_permutation(result.prints, reported)

  // The step comes from the reported prints, and from nothing else.
  claim result.rhythm
    == rhythm.of(result.prints.map(print => print.place), print_length, longest_step)
  claim result.is_too_sparse
    == rhythm.are_too_far_apart(result.prints.map(print => print.place), print_length, longest_step)

  // The prints and the gaps are in their order along the line, and each gap is between neighbors.
  claim every i in 1..result.prints.size {
    result.prints[i - 1].place.at <= result.prints[i].place.at
  }

  claim every i in 1..result.gaps.size {
    result.gaps[i - 1].to.place.at <= result.gaps[i].from.place.at
  }

  claim every gap in result.gaps {
    any i in 1..result.prints.size {
      gap.from == result.prints[i - 1] and gap.to == result.prints[i]
    }
  }

  // No reported print lies inside a gap.
  claim every gap in result.gaps {
    every print in result.prints {
      print.place.at <= gap.from.place.at or gap.to.place.at <= print.place.at
    }
  }

  // Whatever is claimed of `gaps.read` is true of each gap.
  claim every gap in result.gaps {
    gap.from.place.at <= gap.to.place.at
      and result.rhythm is some(found)
      and gap.reading == gaps.read(gap.from.place, gap.to.place, found.usual_step, print_length)
  }

  // No prediction overlaps a reported print or another prediction, even one of another gap.
  claim every it in predictions_in(result.gaps) { result.has_room_at(it.at, print_length) }
  claim no_two_overlap(predictions_in(result.gaps), print_length) by {
    gaps_keep_predictions_apart(result.gaps, print_length)
  }

  // No gap is left out.
  claim if result.rhythm is some(found) {
    every i in 1..result.prints.size {
      (from, to) = (result.prints[i - 1], result.prints[i])
      from.place.at <= to.place.at
        and (gaps.read(from.place, to.place, found.usual_step, print_length) == :one_step
          or result.gaps.any(gap => gap.from == from and gap.to == to))
    }
  }

  // The foot breaks a tie, or else the gaps would depend on the order that the prints came in.
  prints = reported.sorted_by(print => (print.place.at, Int(print.place.foot)))
  places = prints.map(print => print.place)
  beat = rhythm.of(places, print_length, longest_step)
  is_too_sparse = rhythm.are_too_far_apart(places, print_length, longest_step)
  step = beat?.usual_step else return Trail { prints, rhythm: beat, is_too_sparse, gaps: [] }
  var found_gaps = List<Gap>()
  for i in 1..prints.size {
    (from, to) = (prints[i - 1], prints[i])
    reading = gaps.read(from.place, to.place, step, print_length)
    if reading != :one_step { found_gaps.push(Gap { from, to, reading }) }
  }

  Trail { prints, rhythm: beat, is_too_sparse, gaps: found_gaps }
}

pub spec fn predictions_in(stretches: [Gap]) -> [Prediction] {
  stretches.flat_map(gap => if gap.reading is :hidden(missing) { missing } else { [] })
}

pub spec fn Trail.has_room_at(self, at: Int, print_length: Int) -> Bool {
  every print in @prints { (at - print.place.at).abs() >= print_length }
}

spec fn no_two_overlap(predictions: [Prediction], print_length: Int) -> Bool {
  every i in 1..predictions.size { predictions[i - 1].at + print_length <= predictions[i].at }
}

proof fn gaps_keep_predictions_apart(stretches: [Gap], print_length: StepLength) {
  require every i in 1..stretches.size {
    stretches[i - 1].to.place.at <= stretches[i].from.place.at
  }

  require every gap in stretches {
    gap.from.place.at <= gap.to.place.at
      and if gap.reading is :hidden(missing) {
        no_two_overlap(missing, print_length) and every it in missing {
          gap.from.place.at + print_length <= it.at <= gap.to.place.at - print_length
        }
      }
  }

  claim no_two_overlap(predictions_in(stretches), print_length)
  claim if stretches.last() is some(last) {
    every it in predictions_in(stretches) { it.at <= last.to.place.at }
  }

  if stretches.size > 0 {
    gaps_keep_predictions_apart(stretches[..stretches.size - 1], print_length)
  }
}
