.choices { display: grid; gap: 2px }
.copies { display: grid }
.choices small { margin-bottom: 6px }
.choices :global(button) { justify-content: start; height: auto; text-align: start; white-space: normal }

.alert { display: flex; flex-wrap: wrap; align-items: center; gap: 8px 16px; margin-bottom: 10px }
.alert p { margin: 0 }
