// The revisions of the drawings, and what each one covers.
import locale
import /share/coverage { Coverage, Kinds }
import /src/job { ListedKind, Setup }

pub view RevisionItems(setup: Setup) {
  <ul class="list revisions">
    for revision in setup.revisions {
      <li>
        <div>
          <strong>{revision.name}</strong>
          <small>{revision.summary}</small>
        </div>
        if revision.number == setup.revisions.size { <span class="badge success">"Latest"</span> }
        <span class="muted">{locale.moment_date(revision.issued_at)}</span>
        <p>"Covers {in_words(revision.coverage, setup.kinds)}."</p>
      </li>
    }
  </ul>
}

fn in_words(coverage: Coverage, all: [ListedKind]) -> Text {
  :parts(parts) = coverage else return "the whole job"
  parts.map(part => Text("{names(part.kinds, all)} at {part.run.label()}")).join("; ")
}

fn names(kinds: Kinds, all: [ListedKind]) -> Text {
  :chosen(ids) = kinds else return "every kind"
  all.filter(it => ids.has(it.id)).map(it => copy it.kind.name).join(", ")
}
