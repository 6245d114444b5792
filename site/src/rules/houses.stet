// The caretaker's week. Each night is spent in another house, which has something new to teach.
import ./plan { Plan }

// The `deadline` is Matron's round, in minutes after midnight. That's a few more than the cat needs
// on her unluckiest night.
pub table Night | day: Str    | house_name: Str    | open_windows: Int | ribbons: Int | deadline: Int {
  monday        | "Monday"    | "The Lodge"        | 1                 | 1            | 5
  tuesday       | "Tuesday"   | "Junior House"     | 2                 | 2            | 12
  wednesday     | "Wednesday" | "The Long Gallery" | 3                 | 2            | 16
  thursday      | "Thursday"  | "The Old Stables"  | 2                 | 2            | 10
  friday        | "Friday"    | "The Crooked Wing" | 3                 | 2            | 14
  saturday      | "Saturday"  | "The Quadrangle"   | 3                 | 2            | 14
  sunday        | "Sunday"    | "School House"     | 4                 | 3            | 16
}

pub fn Night.next(self) -> Night? { Night.all.get(Int(self) + 1) }

pub fn Night.plan(self) -> Plan {
  match self {
    :monday => Plan(lodge, :north)
    :tuesday => Plan(junior_house, :north)
    :wednesday => Plan(long_gallery, :south)
    :thursday => Plan(old_stables, :north)
    :friday => Plan(crooked_wing, :south)
    :saturday => Plan(quadrangle, :north)
    :sunday => Plan(school_house, :south)
  }
}

const lodge = """
    B B B B
    : : : :
  +o+D+o+D+
  D
  P
  """

const junior_house = """
  P B B B B
  D : : : :
  +o+D+o+D+o+
    : : : : D
    B B B B P
  """

const long_gallery = """
  B B B P B B B
  : : : D : : :
  +D+D+o+o+D+o+
  : : : D : : :
  B B B P B B B
  """

const old_stables = """
  B B B B B B
  : : : : : :
  +o+D+o+D+o+
  : : : : : :
  B B B B B B
  """

const crooked_wing = """
  B B B P
  : : : D
  +o+D+o+
  : : : |
  B B B + B B B
        D : : :
        +o+D+o+
          : : :
          B B B
  """

const quadrangle = """
  P B B B B B
  D : : : : :
  +o+D+o+D+-+
  |         D
  +         +
  D         |
  +-+D+o+D+o+
  : : : : : D
  B B B B B P
  """

const school_house = """
  B B B P B B B
  : : : D : : :
  +o+D+-+-+o+D+
  |     o     |
  +     +     +
  D     |     o
  +D+o+D+D+-+o+
  : : : D : : :
  B B B P B B B
  """

expect Night.all.map(night => night.plan().bedrooms.size) == [4, 8, 12, 12, 12, 10, 12]
expect Night.saturday.next() == :sunday and Night.sunday.next() is none
