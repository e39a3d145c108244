pub view Stars(count: Int) {
  <span class="stars" role="img" aria-label="{count} of 3 stars">
    for place in 1..=3 {
      <svg viewBox="0 0 24 24" class.earned={place <= count}>
        <path d="M12 2.5l2.9 6 6.6.9-4.8 4.6 1.2 6.5-5.9-3.1-5.9 3.1 1.2-6.5-4.8-4.6 6.6-.9z"/>
      </svg>
    }
  </span>
}
