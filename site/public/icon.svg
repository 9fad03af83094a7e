<svg xmlns="http://www.w3.org/2000/svg" viewBox="0 0 32 32"><path d="M2 5l14 11L2 27z" fill="#ee9417"/><path d="M30 5L16 16l14 11z" fill="#2fa9e8"/></svg>
