// The parts of the week when a member can usually meet.
pub table FreeTime | label: Str {
  mornings         | "Weekday mornings"
  afternoons       | "Weekday afternoons"
  evenings         | "Weekday evenings"
  saturdays        | "Saturdays"
  sundays          | "Sundays"
}
