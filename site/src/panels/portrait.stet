// The start of a person's row, in the To do list and in the editor's crew.
import ../map/people
import ../shifts/places { Person }

// The children say where the person is.
pub view Portrait(person: Person, has_suit: Bool, children: view()) {
  <svg class="portrait" viewBox="-22 -33 44 60" aria-hidden="true">
    <people.Figure person={person} has_suit={has_suit}/>
  </svg>
  <div>
    <b>"{person.called} to the {person.post.title}"</b>
    <small>children()</small>
  </div>
}
