/* It's wide enough for a finger that doesn't come down twice on quite the same point. */
.shield { position: fixed; width: 5rem; height: 5rem; translate: -50% -50%; user-select: none }
