// Why checking each sentence against its links leaves no keyword out.
part of keyword_warnings

spec fn old_words(tracked: Tracking, from: Int) -> [Word] {
  clauses = tracked.compared.old_draft.clauses
  if 0 <= from < clauses.size { clauses[from].prose.words } else { [] }
}

spec fn old_sentences(tracked: Tracking, from: Int) -> [Span] {
  clauses = tracked.compared.old_draft.clauses
  if 0 <= from < clauses.size { clauses[from].prose.sentences } else { [] }
}

spec fn new_sentences(tracked: Tracking, to: Int) -> [Span] {
  clauses = tracked.compared.new_draft.clauses
  if 0 <= to < clauses.size { clauses[to].prose.sentences } else { [] }
}

spec fn links_of(tracked: Tracking, from: Int) -> [Link] {
  if 0 <= from < tracked.links.size { tracked.links[from] } else { [] }
}

spec fn has_all(warnings: [Warning], earlier: [Warning]) -> Bool {
  every warning in earlier { warnings.has(warning) }
}

spec fn are_paired_by(tracked: Tracking, from: Int, span: Span, links: [Link]) -> Bool {
  every at in span.start..span.end {
    not tracked.compared.keywords.is_at(old_words(tracked, from), at)
      or any link in links { link.has_old_pair(at) }
  }
}

spec fn has_no_change(tracked: Tracking, from: Int, span: Span, links: [Link], link: Link) -> Bool {
  are_kept(tracked, from, span, link) and are_paired_by(tracked, from, span, links)
}

// Whether a sentence was checked against these links.
spec fn is_checked_by(
  tracked: Tracking,
  from: Int,
  span: Span,
  links: [Link],
  warnings: [Warning],
) -> Bool {
  if links.is_empty() {
    are_paired_by(tracked, from, span, links) or any warning in warnings {
      warning is :removed(before) and before.clause == from and before.span == span
    }
  } else {
    every link in links {
      has_no_change(tracked, from, span, links, link)
        or any warning in warnings { is_about(warning, tracked, from, span, link) }
    }
  }
}

spec fn is_checked_old(tracked: Tracking, from: Int, span: Span, warnings: [Warning]) -> Bool {
  opaque

  pairs_or_reports_old(tracked, from, span, warnings)
    and (not tracking.are_in_order(links_of(tracked, from))
      or reports_each_link(tracked, from, span, warnings))
}

// A sentence that has a paired word is left to that word's link.
spec fn is_checked_new(tracked: Tracking, to: Int, span: Span, warnings: [Warning]) -> Bool {
  (any at in span.start..span.end { tracked.paired.includes(to, at) })
    or (every at in span.start..span.end {
      not tracked.compared.keywords.is_at(tracked.compared.new_words(to), at)
    })
    or any warning in warnings { warning is :added(after) and after.covers(to, span) }
}

spec fn is_checked(tracked: Tracking, at: Int, warnings: [Warning]) -> Bool {
  opaque

  to = at - tracked.compared.old_draft.clauses.size
  (every span in old_sentences(tracked, at) { is_checked_old(tracked, at, span, warnings) })
    and every span in new_sentences(tracked, to) { is_checked_new(tracked, to, span, warnings) }
}

proof fn sentence_is_checked(
  tracked: Tracking,
  from: Int,
  span: Span,
  start: Int,
  end: Int,
  warnings: [Warning],
) {
  spec links = links_of(tracked, from)

  require 0 <= start <= end <= links.size,
    every n in 0..start { links[n].passage.start < span.start }
  require end == links.size or links[end].passage.start >= span.end
  require is_checked_by(tracked, from, span, links[start..end], warnings)

  claim is_checked_old(tracked, from, span, warnings)
}

proof fn old_stays_checked(
  tracked: Tracking,
  from: Int,
  span: Span,
  earlier: [Warning],
  warnings: [Warning],
) {
  require has_all(warnings, earlier), is_checked_old(tracked, from, span, earlier)
  claim is_checked_old(tracked, from, span, warnings)
}

proof fn stays_checked(tracked: Tracking, at: Int, earlier: [Warning], warnings: [Warning]) {
  require has_all(warnings, earlier), is_checked(tracked, at, earlier)
  claim is_checked(tracked, at, warnings)
}

proof fn word_has_a_sentence(sentences: [Span], count: Int, at: Int) {
  require prose.are_consecutive(sentences),
    0 <= count <= sentences.size,
    0 <= at < prose.end_of(sentences, count)
  claim any span in sentences { span.start <= at < span.end }

  if at < sentences[count - 1].start { word_has_a_sentence(sentences, count - 1, at) }
}

spec fn reports_all_links(tracked: Tracking, warnings: [Warning]) -> Bool {
  every from, clause in tracked.compared.old_draft.clauses {
    every span in clause.prose.sentences { reports_each_link(tracked, from, span, warnings) }
  }
}

// A new sentence that a link touches was checked along with that link's old sentence.
proof fn touched_sentence_is_checked(
  tracked: Tracking,
  from: Int,
  link: Link,
  span: Span,
  warnings: [Warning],
) {
  require tracked.is_consistent(), reports_all_links(tracked, warnings)
  require links_of(tracked, from).has(link),
    new_sentences(tracked, link.to).has(span),
    link.touches_new(span.start, span.end)
  claim pairs_or_reports_new(tracked, link.to, span, warnings)

  sentences = old_sentences(tracked, from)
  word_has_a_sentence(sentences, sentences.size, link.passage.start)
  if sentences.first_where(other => other.start <= link.passage.start < other.end) is some(source) {
    prove reports_each_link(tracked, from, source, warnings)
  }
}

proof fn new_sentence_is_checked(tracked: Tracking, to: Int, span: Span, warnings: [Warning]) {
  require tracked.is_consistent(), reports_all_links(tracked, warnings)
  require new_sentences(tracked, to).has(span), is_checked_new(tracked, to, span, warnings)
  claim pairs_or_reports_new(tracked, to, span, warnings)

  prove every from, links in tracked.links {
    every link in links {
      if link.to == to and link.touches_new(span.start, span.end) {
        pairs_or_reports_new(tracked, to, span, warnings)
      }
    }
  } by {
    touched_sentence_is_checked(tracked, from, link, span, warnings)
  }
}

proof fn every_keyword_is_checked(tracked: Tracking, warnings: [Warning]) {
  spec old_clauses = tracked.compared.old_draft.clauses
  spec new_clauses = tracked.compared.new_draft.clauses

  require every at in 0..old_clauses.size + new_clauses.size { is_checked(tracked, at, warnings) }

  claim every from, clause in old_clauses {
    every span in clause.prose.sentences { pairs_or_reports_old(tracked, from, span, warnings) }
  }

  claim if tracked.is_consistent() { reports_all_links(tracked, warnings) }
  claim if tracked.is_consistent() {
    every to, clause in new_clauses {
      every span in clause.prose.sentences { pairs_or_reports_new(tracked, to, span, warnings) }
    }
  }

  prove every from, clause in old_clauses {
    every span in clause.prose.sentences {
      pairs_or_reports_old(tracked, from, span, warnings)
        and (not tracked.is_consistent() or reports_each_link(tracked, from, span, warnings))
    }
  }

  if tracked.is_consistent() {
    prove every to, clause in new_clauses {
      every span in clause.prose.sentences { pairs_or_reports_new(tracked, to, span, warnings) }
    } by {
      unfold is_checked(tracked, old_clauses.size + to, warnings)
      new_sentence_is_checked(tracked, to, span, warnings)
    }
  }
}
