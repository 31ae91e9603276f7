textarea { min-height: 9rem; max-height: 16rem }
.bad-lines { display: grid; gap: 0.5rem }
.bad-lines ul { max-height: 12rem; margin: 0; padding: 0; overflow-y: auto; list-style: none }
.bad-lines li + li { margin-top: 0.6rem }
