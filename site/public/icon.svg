<svg xmlns="http://www.w3.org/2000/svg" viewBox="0 0 32 32" stroke="#2a1e30" stroke-width="2" stroke-linejoin="round"><path fill="#e4553f" d="M1 24v-8h12V7h10l3 9h5v8z"/><circle fill="#ffd24a" cx="8" cy="25" r="4"/><circle fill="#ffd24a" cx="24" cy="25" r="4"/></svg>
