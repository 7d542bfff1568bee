<svg xmlns="http://www.w3.org/2000/svg" viewBox="0 0 32 32"><clipPath id="a"><rect width="32" height="32" rx="7"/></clipPath><g clip-path="url(#a)"><path fill="#dcebf0" d="M0 0h32v32H0z"/><path fill="#3b93c9" d="M9 15h20v12H9z"/><path fill="#4f7d4a" d="M0 24h5v-9h6v6h4v4h7v-6h4V8h6v24H0z"/><circle cx="8" cy="11" r="3" fill="#f29a1f"/></g></svg>
