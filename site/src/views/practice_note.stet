pub view PracticeNote() {
  <p class="practice muted">
    "Practice earns no stars, since this case's first game showed you the typo."
  </p>
}
