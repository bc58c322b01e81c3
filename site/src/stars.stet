// A star for each of a bubble's wishes, which is filled if the wish is granted.
import icons { Icon }

pub view Stars(count: Int, out_of: Int) {
  <span class="stars" role="img" aria-label={count.with_noun("star", "stars")}>
    for i in 0..out_of {
      <i class.earned={i < count}><Icon name={icons.star}/></i>
    }
  </span>
}
