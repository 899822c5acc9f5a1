// The circle beside a toolmaker's name.
import avatar { Avatar }
import ../../share/names

// A namesake's number isn't one of their initials.
pub view Initials(label: Str) { <Avatar name={names.bare(label)}/> }
