// A score, drawn as stars.
import icons { Icon }
import ../rules/stars

pub view Stars(count: Int) {
  <span class="stars" role="img" aria-label={count.with_noun("star", "stars")}>
    for i in 0..stars.most { <Icon name={icons.star} class.earned={i < count}/> }
  </span>
}
