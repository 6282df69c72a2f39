// What each command's output has to be, for the claims.
part of command

// Whether `survey` was loaded as this revision of the path, or as its latest if there's no number.
spec fn was_loaded(survey: Profile, store: Store, path: PathName, revision: Int?) -> Bool {
  any Store.load(source, entry) returned loaded {
    identical(source, store)
      and store.catalog.find(path, revision else store.catalog.revision_count(path)) == entry
      and loaded.points == survey.points
  }
}

// Whether `output` is the revision that `show` was asked for, raw or at the tolerance that was
// given.
spec fn is_shown(output: [u8], store: Store, path: PathName, options: ShowOptions) -> Bool {
  any Store.load returned survey {
    was_loaded(survey, store, path, options.revision) and match options.tolerance {
      none => output == profile_csv.spelling(survey.points)
      some(tolerance) => output == profile_csv.spelling(simplify(survey, tolerance).points)
    }
  }
}

// Whether `output` lists the changes from the first of these revisions to the second.
spec fn is_diff(output: [u8], store: Store, path: PathName, first: Int, second: Int) -> Bool {
  any Store.load returned before {
    was_loaded(before, store, path, first)
      and any Store.load returned after {
        was_loaded(after, store, path, second)
          and output == changes_csv.spelling(changes.between(before, after), before, after)
      }
  }
}

// Whether `output` has the rows for the line that was read, with the revisions and options that
// were given, and `is_short` says whether any place on that line is short.
spec fn is_measured(
  output: [u8],
  is_short: Bool,
  store: Store,
  path: PathName,
  options: ClearanceOptions,
) -> Bool {
  any clearance.rows_for(spans, ground, earlier, asked) returned rows {
    (any line_csv.parse returned parsed { parsed == spans })
      and was_loaded(ground, store, path, options.revision)
      and (if earlier is some(survey) {
        options.since is not none and was_loaded(survey, store, path, options.since)
      } else {
        options.since is none
      })
      and is_asked(asked, options)
      and output == clearance_csv.spelling(rows, options.since is not none)
      and is_short != every span in spans {
        clearance.is_clear_between(
          span, asked.radio, ground, span.start.distance, span.end.distance, options.need,
        )
      }
  }
}

spec fn is_asked(asked: clearance.Query, options: ClearanceOptions) -> Bool {
  asked.need == options.need
    and asked.lists_breaches == options.breaches
    and asked.radio?.megahertz == options.radio
    and if asked.radio is some(radio) { radio.earth_radius_km == (options.earth else 8495) }
}
