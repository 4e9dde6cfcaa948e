// The sign that marks the culprit of a dead end. It's 56 wide, and centered on the origin.
pub view WarningSign() {
  <path
    d="M0-23L25 21H-25z"
    fill="var(--alarm)"
    stroke="#fff"
    stroke-width="4"
    stroke-linejoin="round"
  />
  <path d="M0-8V4M0 13v0" stroke="#fff" stroke-width="6" stroke-linecap="round"/>
}

// The same sign, among the controls.
pub view WarningBadge() {
  <svg
    class="warning-badge"
    viewBox="-28 -28 56 56"
    width="24"
    height="24"
    role="img"
    aria-label="Will get a load that its tank can't lift"
  >
    <WarningSign/>
  </svg>
}
