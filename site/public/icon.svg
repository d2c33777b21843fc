<svg xmlns="http://www.w3.org/2000/svg" viewBox="0 0 32 32"><path fill="#f0ad4e" d="M16 2c7 0 13 2 13 8 0 7-8 20-13 20S3 17 3 10c0-6 6-8 13-8z"/></svg>
