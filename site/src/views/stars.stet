import icons { Icon }
import ../game { Merit }

pub view Star(is_earned: Bool) {
  <span class="star" class.earned={is_earned}><Icon name={icons.star}/></span>
}

pub view Stars(count: Size) {
  <span class="stars" role="img" aria-label={count.with_noun("star", "stars")}>
    for i in 0..Merit.all.size { <Star is_earned={i < count}/> }
  </span>
}
