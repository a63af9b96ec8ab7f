/* There's room for the longest warning, which names five lines. */
.left-out { flex-basis: 100%; min-height: 1lh; font-size: 0.85rem; line-height: 1.3 }
p { margin: 0 }

@media (max-width: 76rem) { .left-out { min-height: 2lh } }
@media (max-width: 46rem) { .left-out { min-height: 3lh } }
@media (max-width: 30rem) { .left-out { min-height: 4lh } }
@media (max-width: 22rem) { .left-out { min-height: 5lh } }
