// A note or an address in a side panel, under a small heading.
import ../../share/profile { Profile }

pub view Remark(title: Str, note: Str) {
  if not note.is_blank() { <div class="remark"><h3>{title}</h3><p>{note}</p></div> }
}

pub view Contact(title: Str, profile: Profile) {
  <div class="remark contact">
    <h3>{title}</h3>
    for i, part in [profile.name[..], profile.place, profile.phone, profile.note] key i {
      if not part.is_blank() { <p>{part}</p> }
    }
  </div>
}
