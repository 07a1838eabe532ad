import icons { Icon }

// The mark of a moth that was found without help.
pub view Star() {
  <span class="star" role="img" aria-label="with a star"><Icon name={icons.star}/></span>
}
