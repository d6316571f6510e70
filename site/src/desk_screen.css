.desk { display: grid; grid-template-columns: minmax(0, 1fr); gap: 2rem; align-items: start }
#reading { outline: none; scroll-margin-top: 5rem }

@media (min-width: 52rem) {
  .desk { grid-template-columns: 22rem minmax(0, 1fr) }
}
