// Divides the hair into sections, each of which has one history along its whole length.
import ./hair { Hair, Kind, Span }

// What's on one stretch of hair. Both lists are in the order of `Kind.all`.
pub data Contents { possible: List<Kind>, certain: List<Kind> }

pub data Section { span: Span, contents: Contents }

// Whether nobody can say just what's on it.
pub fn Contents.is_doubtful(self) -> Bool { @possible != @certain or @possible.has(:unknown) }

// Whether the lists are equal if they have the same kinds, as `is_doubtful` needs.
pub spec fn Contents.are_in_one_order(self) -> Bool {
  if every kind: Kind { @possible.has(kind) == @certain.has(kind) } { @possible == @certain }
}

// A treatment, as it lies on today's hair.
data Trace { kind: Kind, possible: Span, certain: Span }

// Whether the sections run from `from_mm` to `to_mm`, each starting where the last one ended.
pub spec fn tiles(sections: [Section], from_mm: Int, to_mm: Int) -> Bool {
  sections.size > 0
    and sections[0].span.from_mm == from_mm
    and sections[sections.size - 1].span.to_mm == to_mm
    and (every section in sections { section.span.from_mm < section.span.to_mm })
    and every i in 1..sections.size { sections[i - 1].span.to_mm == sections[i].span.from_mm }
}

// Each millimeter of a tiled stretch is in just one section, and no other millimeter is in any.
pub proof fn each_millimeter_is_in_one_section(
  sections: [Section],
  from_mm: Int,
  to_mm: Int,
  mm: Int,
) {
  require tiles(sections, from_mm, to_mm)
  claim (from_mm <= mm < to_mm) == any section in sections { section.span.includes(mm) }
  claim every j in 0..sections.size {
    every i in 0..j {
      not (sections[i].span.includes(mm) and sections[j].span.includes(mm))
    }
  }

  prove every j in 0..sections.size {
    every i in 0..j { sections[i].span.to_mm <= sections[j].span.from_mm }
  } by {
    earlier_sections_end_first(sections, from_mm, to_mm, j)
  }

  reached = sections.find_where(section => mm < section.span.to_mm)
  prove if from_mm <= mm < to_mm { reached is some(at) and sections[at].span.includes(mm) }
}

pub proof fn no_section_sticks_out(sections: [Section], from_mm: Int, to_mm: Int) {
  require tiles(sections, from_mm, to_mm)
  claim every section in sections {
    from_mm <= section.span.from_mm and section.span.to_mm <= to_mm
  }
}

proof fn earlier_sections_end_first(sections: [Section], from_mm: Int, to_mm: Int, j: Int) {
  require tiles(sections, from_mm, to_mm) and 0 <= j < sections.size
  claim every i in 0..j { sections[i].span.to_mm <= sections[j].span.from_mm }

  if j > 0 { earlier_sections_end_first(sections, from_mm, to_mm, j - 1) }
}

// Whether a treatment of this kind might be on this millimeter.
pub spec fn might_have(hair: Hair, kind: Kind, mm: Int) -> Bool {
  any it in hair.treatments { it.kind == kind and hair.possible_span(it).includes(mm) }
}

pub spec fn surely_has(hair: Hair, kind: Kind, mm: Int) -> Bool {
  any it in hair.treatments { it.kind == kind and hair.certain_span(it).includes(mm) }
}

// Whether these are all the kinds that might be on the millimeter and that are sure to be, and no
// others.
pub spec fn Contents.are_at(self, hair: Hair, mm: Int) -> Bool {
  (every kind: Kind { @possible.has(kind) == might_have(hair, kind, mm) })
    and (every kind: Kind { @certain.has(kind) == surely_has(hair, kind, mm) })
    and @are_in_one_order()
}

// Whether it's a stretch of the hair, and says just what's on every millimeter of it.
pub spec fn Section.is_on(self, hair: Hair) -> Bool {
  @span.from_mm < @span.to_mm
    and @contents.are_at(hair, @span.from_mm)
    and every mm in @span.from_mm..@span.to_mm { @contents.are_at(hair, mm) }
}

// Whether the sections cover the hair. Each then lists every treatment that might be anywhere in
// it, and calls a kind certain only if it's sure to be on every millimeter.
pub spec fn is_map_of(sections: [Section], hair: Hair) -> Bool {
  tiles(sections, 0, hair.length_mm) and every section in sections { section.is_on(hair) }
}

pub fn map(hair: Hair) -> List<Section> {
  claim is_map_of(result, hair) and result.size <= hair.length_mm

  traces = hair.treatments.map(treatment => Trace {
    kind: treatment.kind,
    possible: hair.possible_span(treatment),
    certain: hair.certain_span(treatment),
  })

  var sections = List<Section>()
  for mm in 0..hair.length_mm {
    invariant if mm == 0 { sections.is_empty() } else { tiles(sections, 0, mm) }

    contents = contents_at(traces, mm)
    prove contents.are_at(hair, mm)
    if sections.last() is some(last) and last.contents == contents {
      sections[sections.size - 1].span.to_mm = mm + 1
    } else {
      sections.push(Section { span: Span { from_mm: mm, to_mm: mm + 1 }, contents })
    }
  }

  sections
}

// Whether the parts cover the target, and each is all that the target has of some section.
pub spec fn are_parts_of(parts: [Section], mapped: [Section], target: Span) -> Bool {
  tiles(parts, target.from_mm, target.to_mm) and every part in parts {
    any section in mapped {
      part.contents == section.contents
        and part.span.from_mm == max(section.span.from_mm, target.from_mm)
        and part.span.to_mm == min(section.span.to_mm, target.to_mm)
    }
  }
}

// What's left of each section when it's cut to the target.
pub fn parts_in(target: Span, mapped: [Section]) -> List<Section> {
  proved require mapped.last() is some(tip)
    and tiles(mapped, 0, tip.span.to_mm)
    and target.from_mm < target.to_mm <= tip.span.to_mm
  claim are_parts_of(result, mapped, target) and result.size <= mapped.size

  var parts = List<Section>()
  for i, section in mapped {
    invariant parts.size <= i
      and if i > 0 and mapped[i - 1].span.to_mm > target.from_mm {
        tiles(parts, target.from_mm, min(mapped[i - 1].span.to_mm, target.to_mm))
      } else {
        parts.is_empty()
      }

    from_mm = max(section.span.from_mm, target.from_mm)
    to_mm = min(section.span.to_mm, target.to_mm)
    if from_mm < to_mm {
      parts.push(Section { ..section, span: Span { from_mm, to_mm } })
    }
  }

  parts
}

fn contents_at(traces: [Trace], mm: Int) -> Contents {
  claim every kind: Kind {
    result.possible.has(kind) == any it in traces { it.kind == kind and it.possible.has(mm) }
  }

  claim every kind: Kind {
    result.certain.has(kind) == any it in traces { it.kind == kind and it.certain.has(mm) }
  }

  claim result.are_in_one_order()

  Contents {
    possible: Kind.all.filter(kind => traces.any(it => it.kind == kind and it.possible.has(mm))),
    certain: Kind.all.filter(kind => traces.any(it => it.kind == kind and it.certain.has(mm))),
  }
}
