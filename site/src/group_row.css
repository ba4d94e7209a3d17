li { align-items: start; gap: 0.25rem }

/* The box is large enough to press in the field. */
.tick { flex: none; display: flex; align-items: center; justify-content: center; width: 2.75rem; height: 2.75rem; margin: 0 }
.tick input { margin: 0 }
.members { display: grid; gap: 0.5rem; min-width: 0 }
.doubts { margin: 0.7rem 0 0 }

/* On a phone, a print's badge and buttons drop to a line of their own. */
.member { display: flex; flex-wrap: wrap; align-items: center; justify-content: end; gap: 0.5rem 0.75rem; min-width: 0 }
.details { flex: 1 1 min(14rem, 100% - 3rem); min-width: 0; overflow-wrap: anywhere }
.details small { display: block }
.details .link { white-space: normal; text-align: start }
.new-name { max-width: 25%; height: auto; margin-top: 0.7rem; white-space: normal; overflow-wrap: anywhere }
