// An idea's name, colored by what it is to the section beside it.
import icons { Icon }

pub type Role = introduced | relied_on | unexplained

pub view Chip(idea: Str, role: Role) {
  <span class="idea {role.name}">
    if role == :unexplained { <Icon name={icons.triangle_alert}/> }
    {idea}
    if role == :unexplained { <span class="sr-only">" (unexplained)"</span> }
  </span>
}

pub fn role_of_use(is_explained: Bool) -> Role {
  if is_explained { :relied_on } else { :unexplained }
}
