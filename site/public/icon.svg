<svg xmlns="http://www.w3.org/2000/svg" viewBox="0 0 32 32">
  <path d="M0 6a6 6 0 0 1 6-6h20a6 6 0 0 1 6 6v14L20 32H6a6 6 0 0 1-6-6z" fill="#0a66c2"/>
  <path d="M5 11h22M10 13.5h12m-12 2h12" stroke="#fff" stroke-width="2.5"/>
  <path d="M32 20 20 32V20z" fill="#9cc6f0"/>
</svg>
