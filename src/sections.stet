// Divides the hair into sections, each of which has one history along its whole length.
import ./hair { Hair, Kind, Span }

// What's on one stretch of hair. Both lists are in the order of `Kind.all`.
pub data Contents { possible: List<Kind>, certain: List<Kind> }

pub data Section { span: Span, contents: Contents }

// Whether nobody can say just what's on it.
pub fn Contents.is_doubtful(self) -> Bool { @possible != @certain or @possible.has(:unknown) }

// A treatment, as it lies on today's hair.
data Trace { kind: Kind, possible: Span, certain: Span }

// Whether the sections run from the scalp to `length_mm`, each starting where the last one ended.
pub spec fn tiles(sections: [Section], length_mm: Int) -> Bool {
  sections.size > 0
    and sections[0].span.from_mm == 0
    and sections[sections.size - 1].span.to_mm == length_mm
    and (every section in sections { section.span.from_mm < section.span.to_mm })
    and every i in 1..sections.size { sections[i - 1].span.to_mm == sections[i].span.from_mm }
}

pub fn map(hair: Hair) -> List<Section> {
  claim tiles(result, hair.length_mm)

  // A section lists every treatment that might be anywhere in it.
  claim every section in result {
    every treatment in hair.treatments {
      if hair.possible_span(treatment).overlaps(section.span) {
        section.contents.possible.has(treatment.kind)
      }
    }
  }

  // It only calls a treatment certain if one of that kind is sure to be on every millimeter.
  claim every section in result {
    every kind in section.contents.certain {
      every mm in section.span.from_mm..section.span.to_mm {
        any treatment in hair.treatments {
          treatment.kind == kind and hair.certain_span(treatment).has(mm)
        }
      }
    }
  }

  traces = hair.treatments.map(treatment => Trace {
    kind: treatment.kind,
    possible: hair.possible_span(treatment),
    certain: hair.certain_span(treatment),
  })

  var sections = List<Section>()
  for mm in 0..hair.length_mm {
    invariant if mm == 0 { sections.is_empty() } else { tiles(sections, mm) }

    contents = contents_at(traces, mm)
    if sections.last() is some(last) and last.contents == contents {
      sections[sections.size - 1].span.to_mm = mm + 1
    } else {
      sections.push(Section { span: Span { from_mm: mm, to_mm: mm + 1 }, contents })
    }
  }

  sections
}

fn contents_at(traces: [Trace], mm: Int) -> Contents {
  claim every trace in traces {
    if trace.possible.has(mm) { result.possible.has(trace.kind) }
  }

  claim every kind in result.certain {
    any trace in traces { trace.kind == kind and trace.certain.has(mm) }
  }

  Contents {
    possible: Kind.all.filter(kind => traces.any(it => it.kind == kind and it.possible.has(mm))),
    certain: Kind.all.filter(kind => traces.any(it => it.kind == kind and it.certain.has(mm))),
  }
}
