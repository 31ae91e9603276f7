<svg xmlns="http://www.w3.org/2000/svg" viewBox="0 0 32 32">
  <path d="M16 2 2 14v16h28V14z" fill="#1d6483"/>
  <g fill="#fff"><circle cx="9" cy="20" r="2.5"/><circle cx="16" cy="20" r="2.5"/><circle cx="23" cy="20" r="2.5"/></g>
</svg>
