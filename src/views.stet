// What a stylist is shown of a consultation.
import json { Json }
import ./client { Client }
import ./hair { Growth, Kind }
import ./interview { Question }
import ./sections { Section }

// Each treatment is in one of the two lists.
data SectionView { from_mm: Int, to_mm: Int, present: List<Kind>, might_be_present: List<Kind> }

// What the stylist should do now.
type Next = ask(Question)
Next is Json { tag = :member("type") }

// There are no sections while a question is open, since they would leave treatments out.
pub data ConsultationView {
  began: Moment,
  length_mm: Int,
  growth: Growth,
  sections: List<SectionView>?,
  next: Next?,
}

pub ConsultationView is Json

pub fn of_consultation(client: Client) -> ConsultationView {
  current = client.current()
  today = current.hair(client.history)
  question = interview.next_question(today, current.known_days)
  ConsultationView {
    began: current.began,
    length_mm: current.length_mm,
    growth: current.growth,
    sections: if question is none { sections.map(today).map(of_section) } else { none },
    next: question.map(it => Next.ask(it)),
  }
}

fn of_section(section: Section) -> SectionView {
  contents = section.contents
  SectionView {
    from_mm: section.span.from_mm,
    to_mm: section.span.to_mm,
    present: contents.certain,
    might_be_present: contents.possible.filter(kind => not contents.certain.has(kind)),
  }
}
