.more { width: 100%; }
