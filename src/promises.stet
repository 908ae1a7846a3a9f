// The terms that main's claims use. Each looks back at what main has done so far, where `asked` is
// the command line that it read and `best` is the ranking that it found.
import cli
import ./advice { WithoutSwash }
import ./command_line { Options, read_colors, read_initials }
import ./frame { Frame }
import ./press { Job }
import ./search
import ./selection { Request }
import ./sheet { Numbered }

pub spec fn is_frame_asked_for(shape: Frame) -> Bool {
  any cli.read<Options>(_, _, _, _, _) returned asked { shape == asked.frame }
}

pub spec fn is_request_asked_for(request: Request) -> Bool {
  any cli.read<Options>(_, _, _, _, _) returned asked { identical(request, asked.request()) }
}

// Each has the initials that were asked for, in order, and is in the frame that was asked for.
// There's at least one, and there are no more than were asked for.
pub spec fn have_initials_frame_and_count(shown: [Numbered]) -> Bool {
  any cli.read<Options>(_, _, _, _, _) returned asked {
    1 <= shown.size <= asked.count and any read_initials(text) returned letters {
      text == asked.initials
        and every one in shown { one.artwork.design.answers(letters, asked.frame) }
    }
  }
}

// They're the first that the request allows, under their own numbers.
pub spec fn are_first_allowed(shown: [Numbered], request: Request) -> Bool {
  is_request_asked_for(request)
    and any search.best_designs(_, _) returned best { request.gets(shown, best) }
}

// With no size, and swashes welcome, they're the top of the ranking, so a larger count only adds
// designs at the end. Unlike `are_first_allowed`, this goes by the count as it was typed, and so
// doesn't rely on `Options.request`.
pub spec fn are_best_unless_restricted(shown: [Numbered]) -> Bool {
  any cli.read<Options>(_, _, _, _, _) returned asked {
    asked.size is not none or asked.no_swashes or any search.best_designs(_, _) returned best {
      identical(shown.map(one => one.artwork.design), best[..min(asked.count, best.size)])
    }
  }
}

// Each was checked for the size and the finest that were typed.
pub spec fn are_checked_for_the_press(shown: [Numbered]) -> Bool {
  any cli.read<Options>(_, _, _, _, _) returned asked {
    if asked.size is some(size) {
      finest = Job { size, finest_mm: asked.finest_mm else 0.15 }.finest_in(asked.frame)
      every one in shown { one.artwork.holds(finest) }
    }
  }
}

// A command line that can be read is searched for, and any designs that are found are chosen from.
pub spec fn good_request_reaches_selection() -> Bool {
  (after cli.read<Options>(_, _, _, _, _) returned asked { read_initials(asked.initials) called })
    and (after read_initials(_) returned letters { read_colors(_, letters) called })
    and (after read_colors(_, letters) returned _ { search.best_designs(letters, _) called })
    and after search.best_designs(_, _) returned best {
      best.is_empty() or selection.choose(best, _) called
    }
}

// It blames the frame just when every design has a swash, and was worked out for this ranking and
// this request.
pub spec fn is_true_warning(cause: WithoutSwash) -> Bool {
  any search.best_designs(_, _) returned best {
    (cause is :no_such_design) == (every design in best { design.has_swash() })
      and any advice.warning(ranking, request, _) returned some(found) {
        identical((ranking, found), (best, cause)) and is_request_asked_for(request)
      }
  }
}
