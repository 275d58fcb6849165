/* On a phone, the buttons go below the filing's words, which would otherwise be cut off. */
@media (max-width: 640px) {
  .filing { flex-basis: 100% }
}
