form.card { max-width: none }
