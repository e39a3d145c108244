pub view Coins(count: Int) {
  <span class="coins">
    <svg viewBox="0 0 20 20" aria-hidden="true">
      <circle cx="10" cy="10" r="9" fill="#f6c544" stroke="#b97c12" stroke-width="1.5"/>
      <circle cx="10" cy="10" r="5" fill="none" stroke="#d59a1c" stroke-width="1.5"/>
    </svg>
    "{count}"
    <span class="sr-only">
      if count == 1 { " coin" } else { " coins" }
    </span>
  </span>
}
