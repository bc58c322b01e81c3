// A star for each of a bubble's wishes. As many are filled as have been granted.
import icons { Icon }

pub view Stars(count: Int, out_of: Int, is_worded: Bool = false) {
  label = count.with_noun("star", "stars")

  <span class="stars" role="img" aria-label={label}>
    for i in 0..out_of {
      <i class.earned={i < count}><Icon name={icons.star}/></i>
    }
    if is_worded { <span>{label}</span> }
  </span>
}
