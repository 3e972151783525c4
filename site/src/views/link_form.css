.pair { display: grid; grid-template-columns: repeat(2, minmax(0, 1fr)); gap: 12px }
select { width: 100% }

.boxes { display: grid; grid-template-columns: repeat(auto-fill, minmax(7.6rem, 1fr)); gap: 8px; align-items: center }
.boxes button { justify-self: start }
