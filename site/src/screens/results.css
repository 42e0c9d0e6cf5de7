.card { padding-top: 0.6rem }

@media (max-width: 40rem) {
  .card :global([role="tab"]) { font-size: 0.8rem }
}
