{
  "deps/extra/data_table/data_table.Say.table_ascending: {column}, ascending": "{column}, ascendente",
  "deps/extra/data_table/data_table.Say.table_blank: (blank)": "(en blanco)",
  "deps/extra/data_table/data_table.Say.table_clear_filters: Clear filters": "Quitar los filtros",
  "deps/extra/data_table/data_table.Say.table_clear_selection: Clear selection": "Quitar la selección",
  "deps/extra/data_table/data_table.Say.table_columns: Columns": "Columnas",
  "deps/extra/data_table/data_table.Say.table_descending: {column}, descending": "{column}, descendente",
  "deps/extra/data_table/data_table.Say.table_filter: Filter by {column}": "Filtrar por {column}",
  "deps/extra/data_table/data_table.Say.table_filter_in_use: Filter by {column} ({count, number})": "Filtrar por {column} ({count, number})",
  "deps/extra/data_table/data_table.Say.table_loading: Loading…": "Cargando…",
  "deps/extra/data_table/data_table.Say.table_no: No": "No",
  "deps/extra/data_table/data_table.Say.table_no_matches: No results": "Sin resultados",
  "deps/extra/data_table/data_table.Say.table_no_matches_hint: Try other words, or fewer filters.": "Pruebe con otras palabras o con menos filtros.",
  "deps/extra/data_table/data_table.Say.table_no_rows: Nothing here yet": "Todavía no hay nada",
  "deps/extra/data_table/data_table.Say.table_number: {n, number}": "{n, number}",
  "deps/extra/data_table/data_table.Say.table_page_size: Rows per page": "Filas por página",
  "deps/extra/data_table/data_table.Say.table_reset: Reset": "Restablecer",
  "deps/extra/data_table/data_table.Say.table_resize: Resize {column}": "Cambiar el ancho de {column}",
  "deps/extra/data_table/data_table.Say.table_search: Search": "Buscar",
  "deps/extra/data_table/data_table.Say.table_select_all: Select all {total, number}": "Seleccionar las {total, number}",
  "deps/extra/data_table/data_table.Say.table_select_page: Select all rows shown": "Seleccionar las filas visibles",
  "deps/extra/data_table/data_table.Say.table_select_row: Select {row}": "Seleccionar {row}",
  "deps/extra/data_table/data_table.Say.table_selected: {count, number} of {total, number} selected": "{count, number} de {total, number} seleccionadas",
  "deps/extra/data_table/data_table.Say.table_showing: {first, number}–{last, number} of {total, number}": "{first, number}–{last, number} de {total, number}",
  "deps/extra/data_table/data_table.Say.table_sort: Sort by": "Ordenar por",
  "deps/extra/data_table/data_table.Say.table_sort_rank: {column}, sort {rank, number}": "{column}, orden {rank, number}",
  "deps/extra/data_table/data_table.Say.table_unsorted: Default order": "Orden habitual",
  "deps/extra/data_table/data_table.Say.table_yes: Yes": "Sí",
  "deps/extra/data_table/pagination.Say.pagination_next: Next page": "Página siguiente",
  "deps/extra/data_table/pagination.Say.pagination_number: {page, number}": "{page, number}",
  "deps/extra/data_table/pagination.Say.pagination_page: Page {page, number}": "Página {page, number}",
  "deps/extra/data_table/pagination.Say.pagination_pages: Pages": "Páginas",
  "deps/extra/data_table/pagination.Say.pagination_previous: Previous page": "Página anterior",
  "document: Papers for the Next Trip": "Papeles para el viaje",
  "site/src/account_screen.Say.change_name: Change name": "Cambiar el nombre",
  "site/src/account_screen.Say.change_password: Change password": "Cambiar la contraseña",
  "site/src/account_screen.Say.name_changed: Your name has been changed.": "Se cambió su nombre.",
  "site/src/account_screen.Say.new_password: New password": "Contraseña nueva",
  "site/src/account_screen.Say.old_password: Current password": "Contraseña actual",
  "site/src/account_screen.Say.password_changed: Your password has been changed.": "Se cambió su contraseña.",
  "site/src/account_screen.Say.sign_out: Sign out": "Cerrar sesión",
  "site/src/account_screen.Say.title: Your account": "Su cuenta",
  "site/src/account_screen.Say.your_name: Your name": "Su nombre",
  "site/src/app.Say.go_home: Go to the first page": "Ir al inicio",
  "site/src/desk.Say.all_placed: Every open request has a trip.": "Todas las solicitudes abiertas tienen viaje.",
  "site/src/desk.Say.coming: Coming trips": "Próximos viajes",
  "site/src/desk.Say.first_steps: There are no open requests. Add the school's families and plan a trip, and then enter what they need.": "No hay solicitudes abiertas. Agregue a las familias de la escuela, programe un viaje y luego anote lo que necesitan.",
  "site/src/desk.Say.no_trips: No trip is planned yet.": "Todavía no hay viajes programados.",
  "site/src/desk.Say.plan: Plan a trip": "Programar un viaje",
  "site/src/desk.Say.record: Record it": "Registrarlo",
  "site/src/desk.Say.see_waiting: See who": "Ver la lista",
  "site/src/desk.Say.summary: {count, plural, =0 {No requests} one {# request} other {# requests}} · {when}": "{count, plural, =0 {Sin solicitudes} one {# solicitud} other {# solicitudes}} · {when}",
  "site/src/desk.Say.title: The teacher's desk": "Escritorio docente",
  "site/src/desk.Say.to_record: How did the trip of {day, date, long} go?": "¿Cómo le fue en el viaje del {day, date, long}?",
  "site/src/desk.Say.unanswered: Messages to answer": "Mensajes por responder",
  "site/src/desk.Say.waiting: {count, plural, one {# parent is} other {# parents are}} waiting to be put in a family.": "{count, plural, one {# persona espera} other {# personas esperan}} la asignación de su familia.",
  "site/src/desk.Say.withdrawals: Withdrawn by a parent": "Retiradas por la familia",
  "site/src/desk.Say.withdrawals_lead: Take these off any list that you've printed. Each stays here for 30 days, or until you write a message on it.": "Quítelas de cualquier lista que haya impreso. Cada una queda aquí 30 días, o hasta que usted escriba un mensaje en ella.",
  "site/src/desk.Say.without_trip: Not on a trip yet": "Todavía sin viaje",
  "site/src/doorway.Say.app_name: Papers for the Next Trip": "Papeles para el viaje",
  "site/src/doorway.Say.lead: Ask the school for a transfer or a certificate. See which trip to the district office it goes on, or which paper to renew first.": "Pida a la escuela un traslado o un certificado. Vea en qué viaje irá a la oficina distrital, o qué documento debe renovar antes.",
  "site/src/effect_list.Say.would_change: {count, plural, =0 {No request would change.} one {# request would change:} other {# requests would change:}}": "{count, plural, =0 {No cambiaría ninguna solicitud.} one {Cambiaría # solicitud:} other {Cambiarían # solicitudes:}}",
  "site/src/families_screen.Say.accounts: Accounts and invitations": "Cuentas e invitaciones",
  "site/src/families_screen.Say.add_family: Add a family": "Agregar una familia",
  "site/src/families_screen.Say.change: Edit": "Editar",
  "site/src/families_screen.Say.family_of: Family of {email}": "Familia de {email}",
  "site/src/families_screen.Say.folder: Folder and requests": "Carpeta y solicitudes",
  "site/src/families_screen.Say.lead: A family needs no account. Parents who have one can ask, and follow their requests.": "Una familia no necesita cuenta. Quienes la tienen pueden hacer sus solicitudes y seguirlas.",
  "site/src/families_screen.Say.let_in: Let in": "Asignar",
  "site/src/families_screen.Say.no_account: Nobody has an account.": "Nadie tiene cuenta.",
  "site/src/families_screen.Say.no_families: Add the school's families here, and then enter their requests.": "Agregue aquí a las familias de la escuela, y luego anote sus solicitudes.",
  "site/src/families_screen.Say.take_out: Take out": "Quitar",
  "site/src/families_screen.Say.take_out_detail: They'll no longer see its requests.": "Ya no verá las solicitudes de esa familia.",
  "site/src/families_screen.Say.take_out_question: Take {name} out of the {family} family?": "¿Quitar a {name} de la familia {family}?",
  "site/src/families_screen.Say.title: Families": "Familias",
  "site/src/families_screen.Say.waiting: Waiting to be put in a family": "Sin familia asignada",
  "site/src/families_screen.Say.waiting_hint: Make sure that the address is really theirs. They'll see all of that family's requests.": "Confirme que el correo sea de esa persona. Verá todas las solicitudes de la familia.",
  "site/src/families_screen.Say.would_join: They'll be in the {family} family.": "Quedará en la familia {family}.",
  "site/src/family_forms.Say.add: Add the family": "Agregar la familia",
  "site/src/family_forms.Say.choose: Choose a family": "Elija una familia",
  "site/src/family_forms.Say.contact: How to reach them (optional)": "Cómo ubicarla (opcional)",
  "site/src/family_forms.Say.contact_example: A phone, a neighbor or where they live": "Un teléfono, un vecino o dónde vive",
  "site/src/family_forms.Say.edit_family: Edit the family": "Editar la familia",
  "site/src/family_forms.Say.new_family: A new family": "Nueva familia",
  "site/src/family_forms.Say.remove: Remove the family": "Eliminar la familia",
  "site/src/family_forms.Say.remove_question: Remove the {name} family?": "¿Eliminar a la familia {name} de la lista?",
  "site/src/family_forms.Say.save: Save": "Guardar",
  "site/src/family_forms.Say.surnames: Surnames": "Apellidos",
  "site/src/family_forms.Say.yes_remove: Remove": "Eliminar",
  "site/src/family_home.Say.coming_trips: The teacher's next trips": "Próximos viajes de su docente",
  "site/src/family_home.Say.folder: Your folder": "Su carpeta",
  "site/src/family_home.Say.lead: The teacher takes each request to the district office on the first trip when all of its papers are valid.": "Su docente lleva cada solicitud a la oficina distrital en el primer viaje en que todos sus documentos estén vigentes.",
  "site/src/family_home.Say.no_requests: You haven't asked for anything yet. Do you need a transfer or a certificate?": "Todavía no ha pedido nada. ¿Necesita un traslado o un certificado?",
  "site/src/family_home.Say.see_more: Papers and messages": "Documentos y mensajes",
  "site/src/family_home.Say.title: The {name} family": "Familia {name}",
  "site/src/family_home.Say.your_requests: Your requests": "Sus solicitudes",
  "site/src/family_screen.Say.add: Add a paper": "Agregar un documento",
  "site/src/family_screen.Say.correct: Correct": "Corregir",
  "site/src/family_screen.Say.correct_named: Correct {name}": "Corregir {name}",
  "site/src/family_screen.Say.folder: Folder": "Carpeta",
  "site/src/family_screen.Say.lead: A paper in the folder can support any of the family's requests.": "Un documento de la carpeta sirve para cualquier solicitud de la familia.",
  "site/src/family_screen.Say.listed_on: {count, plural, =0 {No request lists it.} one {# request lists it.} other {# requests list it.}}": "{count, plural, =0 {No está en ninguna solicitud.} one {Está en # solicitud.} other {Está en # solicitudes.}}",
  "site/src/family_screen.Say.no_papers: There are no papers in this folder yet.": "Todavía no hay documentos en esta carpeta.",
  "site/src/family_screen.Say.no_requests: This family has no requests.": "Esta familia no tiene solicitudes.",
  "site/src/family_screen.Say.remove: Remove": "Quitar",
  "site/src/family_screen.Say.remove_detail: All of its versions go too.": "También se quitan todas sus versiones.",
  "site/src/family_screen.Say.remove_named: Remove {name}": "Quitar {name}",
  "site/src/family_screen.Say.remove_question: Remove {name} from the folder?": "¿Quitar {name} de la carpeta?",
  "site/src/family_screen.Say.renew: Renew": "Renovar",
  "site/src/family_screen.Say.renew_named: Renew {name}": "Renovar {name}",
  "site/src/family_screen.Say.requests: Requests": "Solicitudes",
  "site/src/family_screen.Say.title: The {name} family": "Familia {name}",
  "site/src/family_screen.Say.yes_remove: Remove it": "Quitarlo",
  "site/src/folder_forms.Say.add: Add the paper": "Agregar el documento",
  "site/src/folder_forms.Say.another: Another version": "Otra versión",
  "site/src/folder_forms.Say.correct: Correct: {name}": "Corregir: {name}",
  "site/src/folder_forms.Say.expires_on: Expires on": "Vence el",
  "site/src/folder_forms.Say.hint: Leave “Ready on” blank until you know it, and “Expires on” blank if it never expires.": "Deje «Listo el» en blanco hasta saber la fecha, y «Vence el» si no vence.",
  "site/src/folder_forms.Say.name: Paper": "Documento",
  "site/src/folder_forms.Say.new_paper: A new paper for the folder": "Un documento nuevo para la carpeta",
  "site/src/folder_forms.Say.numbered: Version {number}": "Versión {number}",
  "site/src/folder_forms.Say.ready_on: Ready on": "Listo el",
  "site/src/folder_forms.Say.remove: Remove version {number}": "Quitar la versión {number}",
  "site/src/folder_forms.Say.renew: Renew: {name}": "Renovar: {name}",
  "site/src/folder_forms.Say.save: Save the paper": "Guardar el documento",
  "site/src/form_parts.Say.cancel: Cancel": "Cancelar",
  "site/src/history_section.Say.asked: The request was made.": "Se hizo la solicitud.",
  "site/src/history_section.Say.corrected: The request was corrected.": "Se corrigió la solicitud.",
  "site/src/history_section.Say.delivered: It was handed in at the district office on {day, date, long}.": "Se entregó en la oficina distrital el {day, date, long}.",
  "site/src/history_section.Say.folder_changed: A paper was updated in the family's folder: {name}.": "Se actualizó un documento en la carpeta de la familia: {name}.",
  "site/src/history_section.Say.given_none: The trips changed, and none of them works for this request.": "Cambiaron los viajes, y ninguno sirve para esta solicitud.",
  "site/src/history_section.Say.given_trip: The trips changed, and this request was given the one on {day, date, long}.": "Cambiaron los viajes, y a esta solicitud le tocó el del {day, date, long}.",
  "site/src/history_section.Say.left_behind: It wasn't handed in on the trip of {day, date, long}.": "No se entregó en el viaje del {day, date, long}.",
  "site/src/history_section.Say.papers_changed: The list of papers was updated.": "Se actualizó la lista de documentos.",
  "site/src/history_section.Say.parent: Parent: {name}": "Madre o padre: {name}",
  "site/src/history_section.Say.reopened: The request was reopened.": "Se reabrió la solicitud.",
  "site/src/history_section.Say.send: Send": "Enviar",
  "site/src/history_section.Say.sent_back: The office sent it back after the trip of {day, date, long}, so it was reopened.": "La oficina la devolvió después del viaje del {day, date, long}, así que se reabrió.",
  "site/src/history_section.Say.teacher: Teacher: {name}": "Docente: {name}",
  "site/src/history_section.Say.title: History and messages": "Historial y mensajes",
  "site/src/history_section.Say.who_reads: The teacher and this family can read it.": "Solo lo leen esta familia y su docente.",
  "site/src/history_section.Say.withdrawn: The request was withdrawn.": "Se retiró la solicitud.",
  "site/src/history_section.Say.write: Write a message": "Escriba un mensaje",
  "site/src/home_screen.Say.almost_there: You're almost in": "Ya falta poco",
  "site/src/home_screen.Say.ask_the_teacher: Tell the teacher that you've made an account. Once you've been put in your family, its requests will appear here.": "Avise a su docente que creó su cuenta. Cuando le asigne su familia, verá aquí sus solicitudes.",
  "site/src/layout.Say.desk: Desk": "Escritorio",
  "site/src/layout.Say.families: Families": "Familias",
  "site/src/layout.Say.requests: Requests": "Solicitudes",
  "site/src/layout.Say.sign_in_again: Sign in again": "Vuelva a ingresar",
  "site/src/layout.Say.trips: Trips": "Viajes",
  "site/src/layout.Say.your_account: Your account": "Su cuenta",
  "site/src/paper_chart.Say.expired: Expired by {day, date, medium}": "Vencido para el {day, date, medium}",
  "site/src/paper_chart.Say.legend: Each bar shows when a paper is valid, from today on. Each line is a trip.": "Cada barra muestra la vigencia de un documento, desde hoy. Cada línea es un viaje.",
  "site/src/paper_chart.Say.move: Move to the folder": "Pasar a la carpeta",
  "site/src/paper_chart.Say.move_named: Move to the folder: {name}": "Pasar a la carpeta: {name}",
  "site/src/paper_chart.Say.not_ready: Not ready on {day, date, medium}": "No estará listo el {day, date, medium}",
  "site/src/paper_chart.Say.valid: Valid on {day, date, medium}": "Vigente el {day, date, medium}",
  "site/src/paper_list.Say.between: Valid from {first, date, medium} to {last, date, medium}": "Vigente del {first, date, medium} al {last, date, medium}",
  "site/src/paper_list.Say.from: Valid from {first, date, medium}, and doesn't expire": "Vigente desde el {first, date, medium}, y no vence",
  "site/src/paper_list.Say.in_folder: Folder": "Carpeta",
  "site/src/paper_list.Say.undated: No ready date yet": "Todavía sin fecha",
  "site/src/paper_list.Say.undated_until: No ready date yet, and expires on {last, date, medium}": "Todavía sin fecha, y vence el {last, date, medium}",
  "site/src/paper_list_editor.Say.add: Add a paper": "Agregar un documento",
  "site/src/paper_list_editor.Say.add_filed: {name}, from the folder": "{name}, de la carpeta",
  "site/src/paper_list_editor.Say.another: Another paper": "Otro documento",
  "site/src/paper_list_editor.Say.birth_certificate: Birth certificate": "Partida de nacimiento",
  "site/src/paper_list_editor.Say.child_id: Copy of the child's ID": "Copia del DNI del estudiante",
  "site/src/paper_list_editor.Say.expires_on: Expires on": "Vence el",
  "site/src/paper_list_editor.Say.gone: This paper is no longer in the family's folder.": "Este documento ya no está en la carpeta de la familia.",
  "site/src/paper_list_editor.Say.hint: Leave “Ready on” blank until you know it, and “Expires on” blank if the paper never expires. A paper is still good on the day that it expires.": "Deje «Listo el» en blanco hasta saber la fecha, y «Vence el» si el documento no vence. Un documento todavía vale el día en que vence.",
  "site/src/paper_list_editor.Say.if_saved: If you save this list": "Si guarda esta lista",
  "site/src/paper_list_editor.Say.in_folder: From the family's folder": "De la carpeta de la familia",
  "site/src/paper_list_editor.Say.numbered: Paper {number}": "Documento {number}",
  "site/src/paper_list_editor.Say.paper: Paper": "Documento",
  "site/src/paper_list_editor.Say.parent_id: Copy of a parent's ID": "Copia del DNI del apoderado",
  "site/src/paper_list_editor.Say.photo: Photo": "Foto",
  "site/src/paper_list_editor.Say.ready_on: Ready on": "Listo el",
  "site/src/paper_list_editor.Say.receipt: Fee receipt": "Recibo de pago",
  "site/src/paper_list_editor.Say.remove: Remove paper {number}": "Quitar el documento {number}",
  "site/src/paper_list_editor.Say.report_card: Report card": "Libreta de notas",
  "site/src/paper_list_editor.Say.save: Save the papers": "Guardar la lista",
  "site/src/paper_list_editor.Say.vacancy_letter: Letter of vacancy": "Constancia de vacante",
  "site/src/people_screen.Say.accounts: Accounts": "Cuentas",
  "site/src/people_screen.Say.change: Change {email}": "Modificar {email}",
  "site/src/people_screen.Say.disable: Disable": "Desactivar",
  "site/src/people_screen.Say.disabled: Disabled": "Desactivada",
  "site/src/people_screen.Say.enable: Enable": "Activar",
  "site/src/people_screen.Say.give_role: Change the role": "Cambiar el rol",
  "site/src/people_screen.Say.give_role_question: Change the role of {name} to “{role}”?": "¿Cambiar el rol de {name} a «{role}»?",
  "site/src/people_screen.Say.head_teacher: Head teacher": "Dirección",
  "site/src/people_screen.Say.invite: Invite": "Invitar",
  "site/src/people_screen.Say.invite_someone: Invite someone": "Invitar a alguien",
  "site/src/people_screen.Say.invited: Invited": "Con invitación",
  "site/src/people_screen.Say.parent: Parent": "Madre o padre",
  "site/src/people_screen.Say.role_hint: A teacher sees every family's requests. A head teacher can also demote or disable any other.": "Cada docente ve las solicitudes de todas las familias. La dirección también puede cambiar el rol de cualquier otra cuenta, o desactivarla.",
  "site/src/people_screen.Say.teacher: Teacher": "Docente",
  "site/src/people_screen.Say.their_email: Their email": "Correo",
  "site/src/people_screen.Say.their_name: Their name": "Nombre",
  "site/src/people_screen.Say.their_role: Their role": "Rol",
  "site/src/people_screen.Say.title: Accounts and invitations": "Cuentas e invitaciones",
  "site/src/people_screen.Say.withdraw: Withdraw the invitation": "Retirar la invitación",
  "site/src/request_actions.Say.ask_another: Ask for another like this": "Pedir otra como esta",
  "site/src/request_actions.Say.correct: Correct": "Corregir",
  "site/src/request_actions.Say.delete: Delete": "Eliminar",
  "site/src/request_actions.Say.delete_detail: Its papers and messages go too, and the family will no longer see it.": "También se eliminan sus documentos y mensajes, y la familia ya no la verá.",
  "site/src/request_actions.Say.delete_question: Delete this request for good?": "¿Eliminar esta solicitud para siempre?",
  "site/src/request_actions.Say.may_have_gone: It may already have been handed in on {day, date, long}. Withdrawing it here doesn't take it back from the district office.": "Puede que ya se haya entregado el {day, date, long}. Retirarla aquí no la retira de la oficina distrital.",
  "site/src/request_actions.Say.mistake: It was marked as delivered by mistake": "Se marcó como entregada por error",
  "site/src/request_actions.Say.reopen: Reopen": "Reabrir",
  "site/src/request_actions.Say.reopen_detail: Its papers will be checked against the trips again.": "Sus documentos se revisarán otra vez para los próximos viajes.",
  "site/src/request_actions.Say.reopen_question: Reopen this request?": "¿Reabrir esta solicitud?",
  "site/src/request_actions.Say.sent_back: The office sent it back": "La oficina la devolvió",
  "site/src/request_actions.Say.sent_back_detail: If it was sent back, it stays on that trip's record for good, and can only go on a later trip.": "Si la devolvieron, queda para siempre en el registro de ese viaje, y solo puede ir en uno posterior.",
  "site/src/request_actions.Say.why_reopen: What happened?": "¿Qué pasó?",
  "site/src/request_actions.Say.withdraw: Withdraw": "Retirar",
  "site/src/request_actions.Say.withdraw_detail: It won't go on any trip. The teacher can reopen it.": "No irá en ningún viaje. Su docente puede reabrirla.",
  "site/src/request_actions.Say.withdraw_question: Withdraw this request?": "¿Retirar esta solicitud?",
  "site/src/request_actions.Say.yes_delete: Delete it": "Eliminarla",
  "site/src/request_actions.Say.yes_reopen: Reopen it": "Reabrirla",
  "site/src/request_actions.Say.yes_withdraw: Withdraw it": "Retirarla",
  "site/src/request_forms.Say.add_family_first: Add a family first": "Primero agregue una familia",
  "site/src/request_forms.Say.child: Child's full name": "Nombre completo del estudiante",
  "site/src/request_forms.Say.correct_request: Correct the request": "Corregir la solicitud",
  "site/src/request_forms.Say.family: Family": "Familia",
  "site/src/request_forms.Say.in_family: For the {name} family.": "Para la familia {name}.",
  "site/src/request_forms.Say.kind: What's needed": "Trámite",
  "site/src/request_forms.Say.new_request: New request": "Nueva solicitud",
  "site/src/request_forms.Say.reason: What it's for (optional)": "Para qué es (opcional)",
  "site/src/request_forms.Say.reason_example: Such as the new school, or when it's needed by": "Por ejemplo, la nueva escuela o para cuándo se necesita",
  "site/src/request_forms.Say.same_papers: It starts with the same list of papers. Those that aren't in the folder will have no dates.": "Empieza con la misma lista de documentos. Los que no están en la carpeta quedarán sin fechas.",
  "site/src/request_forms.Say.save: Save": "Guardar",
  "site/src/request_forms.Say.send: Make the request": "Hacer la solicitud",
  "site/src/request_forms.Say.teacher_lists: The teacher will list its papers.": "Su docente hará la lista de documentos.",
  "site/src/request_labels.Say.enrollment_certificate: Certificate of enrollment": "Constancia de matrícula",
  "site/src/request_labels.Say.other: Other paperwork": "Otro trámite",
  "site/src/request_labels.Say.study_certificate: Certificate of studies": "Certificado de estudios",
  "site/src/request_labels.Say.transfer: Transfer to another school": "Traslado a otra escuela",
  "site/src/request_screen.Say.change_papers: Change the papers": "Modificar la lista",
  "site/src/request_screen.Say.folder: The family's folder": "Carpeta de la familia",
  "site/src/request_screen.Say.list_papers: List the papers": "Anotar los documentos",
  "site/src/request_screen.Say.no_papers: No papers are listed.": "No hay documentos anotados.",
  "site/src/request_screen.Say.papers: Papers": "Documentos",
  "site/src/request_screen.Say.summary: {kind} · {family} family · asked on {day, date, long}": "{kind} · familia {family} · solicitud del {day, date, long}",
  "site/src/requests_screen.Say.asked_on: Asked on": "Fecha",
  "site/src/requests_screen.Say.child: Child": "Estudiante",
  "site/src/requests_screen.Say.family: Family": "Familia",
  "site/src/requests_screen.Say.no_requests: Nobody has asked for anything yet.": "Todavía nadie ha pedido nada.",
  "site/src/requests_screen.Say.status: Status": "Estado",
  "site/src/requests_screen.Say.title: All requests": "Todas las solicitudes",
  "site/src/requests_screen.Say.trip: Trip": "Viaje",
  "site/src/reset_screens.Say.back: Back": "Volver",
  "site/src/reset_screens.Say.choose: Choose a password": "Elija una contraseña",
  "site/src/reset_screens.Say.email: Email": "Correo",
  "site/src/reset_screens.Say.forgot: Forgot your password?": "¿Olvidó su contraseña?",
  "site/src/reset_screens.Say.is_set: Your password has been set.": "Se guardó su contraseña.",
  "site/src/reset_screens.Say.new_link: Get a new link": "Pedir otro enlace",
  "site/src/reset_screens.Say.password: Password": "Contraseña",
  "site/src/reset_screens.Say.send: Send a link": "Enviar un enlace",
  "site/src/reset_screens.Say.sent: If that address has an account, a link is on its way. We send at most one every ten minutes. If your invitation has expired, ask to be invited again.": "Si ese correo tiene una cuenta, le llegará un enlace. Enviamos como máximo uno cada diez minutos. Si su invitación venció, pida otra.",
  "site/src/reset_screens.Say.set_password: Set password": "Guardar la contraseña",
  "site/src/reset_screens.Say.sign_in: Sign in with it": "Ingresar con ella",
  "site/src/sign_in.Say.as_visitor: Continue as a visitor": "Seguir como visitante",
  "site/src/sign_in.Say.code: Code": "Código",
  "site/src/sign_in.Say.code_sent: We've emailed you a code.": "Le enviamos un código a su correo.",
  "site/src/sign_in.Say.create: Create an account": "Crear una cuenta",
  "site/src/sign_in.Say.join: Join": "Registrarse",
  "site/src/sign_in.Say.session_ended: Your session has ended.": "Su sesión terminó.",
  "site/src/sign_in.Say.sign_in: Sign in": "Ingresar",
  "site/src/sign_in.Say.welcome: Welcome": "Le damos la bienvenida",
  "site/src/sign_in.Say.your_name: Name": "Nombre",
  "site/src/trip_changes.Say.cancel: Cancel the trip": "Cancelar el viaje",
  "site/src/trip_changes.Say.cancel_detail: {count, plural, =0 {No request is on it.} one {Its request will need another trip.} other {Its # requests will need another trip.}}": "{count, plural, =0 {No lleva ninguna solicitud.} one {Su solicitud necesitará otro viaje.} other {Sus # solicitudes necesitarán otro viaje.}}",
  "site/src/trip_changes.Say.cancel_question: Cancel the trip of {day, date, long}?": "¿Cancelar el viaje del {day, date, long}?",
  "site/src/trip_changes.Say.canceled: The trip was canceled. {count, plural, =0 {No request changed.} one {# request changed.} other {# requests changed.}}": "Se canceló el viaje. {count, plural, =0 {No cambió ninguna solicitud.} one {Cambió # solicitud.} other {Cambiaron # solicitudes.}}",
  "site/src/trip_changes.Say.day_taken: There's already a trip on that day.": "Ya hay un viaje ese día.",
  "site/src/trip_changes.Say.has_gone: I already went, on that day": "Ya viajé, ese día",
  "site/src/trip_changes.Say.keep: Keep it": "Mantenerlo",
  "site/src/trip_changes.Say.move: Move": "Cambiar la fecha",
  "site/src/trip_changes.Say.move_title: Move the trip of {day, date, long}": "Cambiar el viaje del {day, date, long}",
  "site/src/trip_changes.Say.moved: The trip was moved. {count, plural, =0 {No request changed.} one {# request changed.} other {# requests changed.}}": "El viaje tiene nueva fecha. {count, plural, =0 {No cambió ninguna solicitud.} one {Cambió # solicitud.} other {Cambiaron # solicitudes.}}",
  "site/src/trip_changes.Say.new_day: New day": "Nueva fecha",
  "site/src/trip_changes.Say.yes_cancel: Cancel it": "Cancelarlo",
  "site/src/trip_changes.Say.yes_move: Move the trip": "Cambiar el viaje",
  "site/src/trip_report.Say.add: Mark as delivered": "Marcar como entregada",
  "site/src/trip_report.Say.asked_by: {family} family · asked on {day, date, long}": "Familia {family} · solicitud del {day, date, long}",
  "site/src/trip_report.Say.detail: Once a trip is recorded, it can't be moved or canceled.": "Un viaje registrado ya no se puede cambiar ni cancelar.",
  "site/src/trip_report.Say.handed_in: Handed in": "Se entregó",
  "site/src/trip_report.Say.lead: Say which requests you handed in. The rest will be checked against the next trips. If you didn't go that day, move the trip or cancel it.": "Indique qué solicitudes entregó. Las demás se revisarán para los próximos viajes. Si no viajó ese día, cambie la fecha o cancele el viaje.",
  "site/src/trip_report.Say.left_behind: Not handed in": "No se entregó",
  "site/src/trip_report.Say.overlooked: Did you hand in any of these too?": "¿Entregó también alguna de estas?",
  "site/src/trip_report.Say.overlooked_lead: They're still open, and all of their papers were valid that day.": "Siguen abiertas, y ese día todos sus documentos estaban vigentes.",
  "site/src/trip_report.Say.question: Were you at the office on {day, date, long}?": "¿Estuvo en la oficina el {day, date, long}?",
  "site/src/trip_report.Say.record: Record the trip": "Registrar el viaje",
  "site/src/trip_report.Say.recorded: The trip was recorded.": "Se registró el viaje.",
  "site/src/trip_report.Say.title: Back from the office?": "¿Ya volvió de la oficina?",
  "site/src/trip_report.Say.yes_record: Yes, record it": "Sí, registrarlo",
  "site/src/trip_screen.Say.family: {name} family": "Familia {name}",
  "site/src/trip_screen.Say.handed_in: Handed in: {count, plural, one {# request} other {# requests}}": "{count, plural, one {Se entregó # solicitud} other {Se entregaron # solicitudes}}",
  "site/src/trip_screen.Say.nothing: No request is proposed for this trip.": "No hay solicitudes propuestas para este viaje.",
  "site/src/trip_screen.Say.nothing_handed_in: No request was handed in on this trip.": "En este viaje no se entregó ninguna solicitud.",
  "site/src/trip_screen.Say.planned: Trip to the district office · {when}": "Viaje a la oficina distrital · {when}",
  "site/src/trip_screen.Say.print: Print the list": "Imprimir la lista",
  "site/src/trip_screen.Say.see_trips: See the trips": "Ver los viajes",
  "site/src/trip_screen.Say.sent_back: Sent back": "Devuelta",
  "site/src/trip_screen.Say.to_carry: To carry: {requests, plural, one {# request} other {# requests}} and {papers, plural, one {# paper} other {# papers}}": "Para llevar: {requests, plural, one {# solicitud} other {# solicitudes}} y {papers, plural, one {# documento} other {# documentos}}",
  "site/src/trip_screen.Say.unrecorded: The trip of {day, date, long} hasn't been recorded, moved or canceled. Until it is, any request that was to go on it is missing from this list.": "Falta registrar, cambiar de fecha o cancelar el viaje del {day, date, long}. Hasta entonces, las solicitudes que debían ir en él no aparecen en esta lista.",
  "site/src/trips_screen.Say.add: Add the trip": "Agregar el viaje",
  "site/src/trips_screen.Say.day: Day at the office": "Día en la oficina",
  "site/src/trips_screen.Say.load: {count, plural, =0 {No requests} one {# request} other {# requests}}": "{count, plural, =0 {Sin solicitudes} one {# solicitud} other {# solicitudes}}",
  "site/src/trips_screen.Say.made: Made": "Realizados",
  "site/src/trips_screen.Say.none_planned: No trip is planned yet.": "Todavía no hay viajes programados.",
  "site/src/trips_screen.Say.plan_a_trip: Plan a trip": "Programar un viaje",
  "site/src/trips_screen.Say.planned: Planned": "Programados",
  "site/src/trips_screen.Say.title: Trips to the district office": "Viajes a la oficina distrital",
  "site/src/trips_screen.Say.to_record: Record how it went": "Falta registrar cómo le fue",
  "site/src/verdict.Say.all_valid: Every paper will be ready and unexpired that day.": "Ese día todos los documentos estarán listos y vigentes.",
  "site/src/verdict.Say.between: between {first, date, long} and {last, date, long}": "entre el {first, date, long} y el {last, date, long}",
  "site/src/verdict.Say.delivered: Delivered": "Entregada",
  "site/src/verdict.Say.delivered_on: Delivered on {day, date, full}": "Entregada el {day, date, full}",
  "site/src/verdict.Say.expired: {name}: expired on {day, date, long}.": "{name}: venció el {day, date, long}.",
  "site/src/verdict.Say.expires: {name}: expires on {day, date, long}.": "{name}: vence el {day, date, long}.",
  "site/src/verdict.Say.first_chance: The first trip that it could then take is on {day, date, long}.": "Una vez resuelto, el primer viaje posible es el del {day, date, long}.",
  "site/src/verdict.Say.from: on or after {day, date, long}": "a partir del {day, date, long}",
  "site/src/verdict.Say.goes_on: Goes on {day, date, full}": "Va el {day, date, full}",
  "site/src/verdict.Say.needs_trip: Waiting for a trip to be planned": "Falta programar un viaje",
  "site/src/verdict.Say.no_ready_trip: Each coming trip falls on a day when one of its papers is still awaited.": "Todos los próximos viajes caen en días en que todavía se espera alguno de sus documentos.",
  "site/src/verdict.Say.no_trip: No trip is planned on or after {day, date, long}.": "No hay viajes programados del {day, date, long} en adelante.",
  "site/src/verdict.Say.not_confirmed: The teacher has yet to confirm that it was handed in.": "Falta confirmar que se entregó.",
  "site/src/verdict.Say.not_listed: The teacher has yet to list the papers": "Falta anotar qué documentos necesita",
  "site/src/verdict.Say.on: on {day, date, long}": "el {day, date, long}",
  "site/src/verdict.Say.one_day: Only a trip on {day, date, long} would work with the papers as they are.": "Solo un viaje el {day, date, long} serviría con los documentos tal como están.",
  "site/src/verdict.Say.ready: Has a trip": "Tiene viaje",
  "site/src/verdict.Say.renew: Renew: {names}": "Renovar: {names}",
  "site/src/verdict.Say.to_confirm: To be confirmed": "Por confirmar",
  "site/src/verdict.Say.to_date: Waiting for a paper": "Falta un documento",
  "site/src/verdict.Say.to_list: Papers not listed": "Falta la lista",
  "site/src/verdict.Say.to_plan: Needs a trip": "Falta un viaje",
  "site/src/verdict.Say.to_renew: Needs renewing": "Hay que renovar",
  "site/src/verdict.Say.undated: {name}: nobody knows yet when it will be ready.": "{name}: todavía no se sabe cuándo se tendrá.",
  "site/src/verdict.Say.waiting_for: Waiting for: {names}": "Falta: {names}",
  "site/src/verdict.Say.was_to_go: Was to go on {day, date, full}": "Debía ir el {day, date, full}",
  "site/src/verdict.Say.was_withdrawn: This request was withdrawn": "Esta solicitud se retiró",
  "site/src/verdict.Say.windows: A trip {days} would work with the papers as they are.": "Un viaje {days} serviría con los documentos tal como están.",
  "site/src/verdict.Say.withdrawn: Withdrawn": "Retirada",
  "text: (what you haven't saved will be lost)": "(se perderá lo que no haya guardado)",
  "text: A change made by the previous account may or may not have been saved.": "No se sabe si se guardó un cambio de la cuenta anterior.",
  "text: A change wasn't kept, because its item has been closed, replaced or removed.": "Un cambio no se guardó, porque su elemento se cerró, se reemplazó o se eliminó.",
  "text: A family that has papers in its folder can't be removed.": "No se puede quitar a una familia que tiene documentos en su carpeta.",
  "text: A family that has requests or parents can't be removed.": "No se puede eliminar una familia que tiene solicitudes o cuentas.",
  "text: A paper can't be removed while a request lists it, even a closed one.": "No se puede quitar un documento mientras esté en la lista de una solicitud, aunque ya esté cerrada.",
  "text: A paper can't expire before it's ready.": "Un documento no puede vencer antes de estar listo.",
  "text: A paper needs at least one version.": "Un documento necesita al menos una versión.",
  "text: A password has to be 1 to 4,096 bytes.": "La contraseña debe tener entre 1 y 4096 bytes.",
  "text: A row": "Una fila",
  "text: A service that this site needs isn't available. Please try again.": "Un servicio que este sitio necesita no está disponible. Intente otra vez.",
  "text: A trip can't be recorded before its day.": "No se puede registrar un viaje antes de su fecha.",
  "text: Another family has that name. Add a second surname or a place.": "Otra familia tiene ese nombre. Agregue el segundo apellido o el lugar.",
  "text: Another parent in your family has that name. Add a surname.": "Otra persona de su familia tiene ese nombre. Agregue un apellido.",
  "text: Another tab is sending this.": "Otra pestaña está enviando esto.",
  "text: Another teacher has that name. Add a surname.": "Otro docente tiene ese nombre. Agregue un apellido.",
  "text: Cancel": "Cancelar",
  "text: Choose another day.": "Elija otro día.",
  "text: Choose one of the options.": "Elija una de las opciones.",
  "text: Continue here": "Continuar aquí",
  "text: Discard": "Descartar",
  "text: Discard all of your changes, including the ones that you've just made?": "¿Descartar todos sus cambios, incluso los que acaba de hacer?",
  "text: Discard them all": "Descartarlos todos",
  "text: Dismiss": "Cerrar",
  "text: Done": "Listo",
  "text: Enter a date.": "Escriba una fecha.",
  "text: Enter a name of up to 100 characters.": "Escriba un nombre de 100 caracteres como máximo.",
  "text: Enter a whole number.": "Escriba un número entero.",
  "text: Enter surnames of up to 60 characters.": "Escriba los apellidos, con 60 caracteres como máximo.",
  "text: Enter the child's name, in up to 80 characters.": "Escriba el nombre del estudiante, con 80 caracteres como máximo.",
  "text: Enter the year in full.": "Escriba el año completo.",
  "text: It was saved": "Se guardó",
  "text: It wasn't saved": "No se guardó",
  "text: It will keep trying.": "Se seguirá intentando.",
  "text: Its papers are listed, so ask the teacher.": "Sus documentos ya están anotados, así que pídaselo a su docente.",
  "text: Keep mine": "Conservar lo mío",
  "text: Keep them": "Conservarlos",
  "text: Keep this to 200 characters.": "Use 200 caracteres como máximo.",
  "text: Keep this to 500 characters.": "Use 500 caracteres como máximo.",
  "text: Name the paper, in up to 80 characters.": "Escriba el nombre del documento, con 80 caracteres como máximo.",
  "text: Notifications": "Avisos",
  "text: OK": "Aceptar",
  "text: One of this request's papers has no name. Give it one first.": "Un documento de esta solicitud no tiene nombre. Póngale uno primero.",
  "text: Part of it may have been done, so please check.": "Puede que se haya hecho una parte. Revíselo.",
  "text: Part of this form may not have loaded. Continue anyway?": "Puede que parte del formulario no haya cargado. ¿Continuar de todos modos?",
  "text: Please sign in.": "Ingrese a su cuenta.",
  "text: Record the trip first.": "Primero registre el viaje.",
  "text: Reload": "Volver a cargar",
  "text: Say why it's being reopened.": "Indique por qué se reabre.",
  "text: See it": "Verlo",
  "text: Sign in again first.": "Primero vuelva a ingresar.",
  "text: Signing out. Please keep this page open while your changes are sent.": "Cerrando la sesión. Deje la página abierta mientras se envían sus cambios.",
  "text: Some changes haven't been saved. Sign out anyway?": "Hay cambios sin guardar. ¿Cerrar la sesión de todos modos?",
  "text: Some of what you typed was missed while the form was busy. Please check the form before you send it.": "Parte de lo que escribió se perdió mientras el formulario estaba ocupado. Revíselo antes de enviarlo.",
  "text: Something that you sent earlier may not have been saved.": "Puede que algo que envió antes no se haya guardado.",
  "text: Something that you sent earlier wasn't saved.": "Algo que envió antes no se guardó.",
  "text: Something wasn't saved, because you were being signed in or out. Please try again.": "Algo no se guardó, porque su sesión se estaba abriendo o cerrando. Intente otra vez.",
  "text: Something went wrong.": "Algo salió mal.",
  "text: That account has been disabled.": "Esa cuenta está desactivada.",
  "text: That account needs a code to sign in, and this page can't take one.": "Esa cuenta necesita un código para ingresar, y esta página no puede recibirlo.",
  "text: That account no longer exists.": "Esa cuenta ya no existe.",
  "text: That changed just as you pressed it, so nothing was done. Please check it and press again.": "Eso cambió justo cuando lo tocó, así que no se hizo nada. Revíselo y toque otra vez.",
  "text: That code is wrong or has expired.": "El código es incorrecto o ya venció.",
  "text: That could be two numbers. Write {whole} or {decimal}.": "Eso se puede leer de dos formas. Escriba {whole} o {decimal}.",
  "text: That day has already passed.": "Ese día ya pasó.",
  "text: That didn't get through, and wasn't saved. Please try again.": "No llegó al servidor y no se guardó. Intente otra vez.",
  "text: That didn't go through, because this has changed since you saw it. Please check it and try again.": "No se hizo, porque esto cambió desde que lo vio. Revíselo e intente otra vez.",
  "text: That email address already has an account. If it's yours, sign in.": "Ese correo ya tiene una cuenta. Si es suya, ingrese con ella.",
  "text: That family isn't on the school's list.": "Esa familia no está en la lista de la escuela.",
  "text: That isn't a valid email address.": "Ese correo no es válido.",
  "text: That isn't a valid name or email address.": "Ese nombre o correo no es válido.",
  "text: That isn't your current password.": "Esa no es su contraseña actual.",
  "text: That isn't your password.": "Esa no es su contraseña.",
  "text: That name or email address already has an account.": "Ese nombre o correo ya tiene una cuenta.",
  "text: That name or email address already has an account. If it's yours, sign in.": "Ese nombre o correo ya tiene una cuenta. Si es suya, ingrese con ella.",
  "text: That paper is already in the folder.": "Ese documento ya está en la carpeta.",
  "text: That paper isn't in the family's folder.": "Ese documento no está en la carpeta de la familia.",
  "text: That password is too common.": "Esa contraseña es demasiado común.",
  "text: That request and its papers weren't all ready and valid on the trip's day.": "La solicitud y sus documentos no estaban todos listos y vigentes el día del viaje.",
  "text: That request can't be found.": "No se encuentra esa solicitud.",
  "text: That trip has already been recorded as made.": "Ese viaje ya se registró como realizado.",
  "text: That trip has been canceled.": "Ese viaje se canceló.",
  "text: That was saved, but the server's reply was lost. Please reload the page.": "Se guardó, pero se perdió la respuesta del servidor. Vuelva a cargar la página.",
  "text: That was saved, but this page couldn't be brought up to date. {reason}": "Se guardó, pero no se pudo actualizar la página. {reason}",
  "text: That was saved, but this page is out of date. Please reload it.": "Se guardó, pero la página está desactualizada. Vuelva a cargarla.",
  "text: That was the same as your earlier try, so it's been saved only once.": "Era igual a su intento anterior, así que se guardó una sola vez.",
  "text: That wasn't saved, because the server can't be reached. Please try again.": "No se guardó, porque no hay conexión con el servidor. Intente otra vez.",
  "text: That wasn't saved, because this has changed since you opened it. Please check it and try again.": "No se guardó, porque esto cambió desde que lo abrió. Revíselo e intente otra vez.",
  "text: The change that this page was checking on was saved after all.": "El cambio que se estaba comprobando sí se guardó.",
  "text: The family's folder already has a paper with that name.": "La carpeta de la familia ya tiene un documento con ese nombre.",
  "text: The form that you sent before this page loaded was saved.": "Se guardó el formulario que envió antes de que cargara esta página.",
  "text: The form was busy, so it didn't take what you typed: “{text}”": "El formulario estaba ocupado y no recibió lo que escribió: «{text}»",
  "text: The form was busy, so your last press didn't count.": "El formulario estaba ocupado, así que su último toque no contó.",
  "text: The office sent that request back, so it can only go on a later trip.": "La oficina devolvió esa solicitud, así que solo puede ir en un viaje posterior.",
  "text: The password can't be the name that you sign in with.": "La contraseña no puede ser el nombre con el que ingresa.",
  "text: The password is too long. It can be at most {count} bytes.": "La contraseña es muy larga. Puede tener hasta {count} bytes.",
  "text: The password is too long. It can have at most {count} characters.": "La contraseña es muy larga. Puede tener hasta {count} caracteres.",
  "text: The password is too short. It needs at least {count} characters.": "La contraseña es muy corta. Necesita al menos {count} caracteres.",
  "text: The same paper is on the list twice.": "El mismo documento está dos veces en la lista.",
  "text: The same version is on the list twice.": "La misma versión está dos veces en la lista.",
  "text: The server can't be reached. Please try again.": "No hay conexión con el servidor. Intente otra vez.",
  "text: The server didn't answer. Please try again.": "El servidor no respondió. Intente otra vez.",
  "text: The server isn't answering, so your change may not have been saved. This page will keep checking.": "El servidor no responde, y puede que su cambio no se haya guardado. La página lo seguirá comprobando.",
  "text: The server refused that.": "El servidor lo rechazó.",
  "text: The server refused to sign you out, so you may still be signed in.": "El servidor no cerró su sesión, así que puede seguir abierta.",
  "text: The teacher hasn't put you in a family yet.": "Su docente todavía no le ha asignado una familia.",
  "text: There have been too many attempts. Try again later.": "Hubo demasiados intentos. Intente más tarde.",
  "text: There have been too many tries. Please wait a while, and try again.": "Hubo demasiados intentos. Espere un rato e intente otra vez.",
  "text: There's already a trip on that day.": "Ya hay un viaje ese día.",
  "text: There's nothing at this address.": "No hay nada en esta dirección.",
  "text: These couldn't be put back:": "Esto no se pudo recuperar:",
  "text: These were put in another order while you were editing.": "El orden cambió mientras usted editaba.",
  "text: They're already in another family. Take them out of that one first.": "Esa persona ya está en otra familia. Primero quítela de esa.",
  "text: This browser is too old for this page, so parts of it may not work.": "Este navegador es muy antiguo, y puede que parte de la página no funcione.",
  "text: This changed to “{text}” while you were editing.": "Esto cambió a «{text}» mientras usted editaba.",
  "text: This changed while you were editing.": "Esto cambió mientras usted editaba.",
  "text: This device can't store all of your changes, so keep this page open.": "Este equipo no puede conservar todos sus cambios, así que deje la página abierta.",
  "text: This form hasn't finished loading. Please try again.": "El formulario no ha terminado de cargar. Intente otra vez.",
  "text: This is required.": "Este dato es obligatorio.",
  "text: This isn't valid.": "Esto no es válido.",
  "text: This link has been used or has expired.": "Este enlace ya se usó o venció.",
  "text: This may already have been saved. Please check once you have a connection, and then say which.": "Puede que esto ya se haya guardado. Revíselo cuando tenga conexión, y luego indique si se guardó.",
  "text: This may or may not have been saved. Please check.": "No se sabe si esto se guardó. Revíselo.",
  "text: This page changed as it loaded, so nothing was done. Please try again.": "La página cambió mientras cargaba, así que no se hizo nada. Intente otra vez.",
  "text: This page changed before you could answer “{text}”": "La página cambió antes de que respondiera «{text}»",
  "text: This page couldn't be brought up to date. It will keep trying.": "No se pudo actualizar la página. Se seguirá intentando.",
  "text: This page did not load fully.": "La página no cargó por completo.",
  "text: This page has changed, and your text may not have been saved. You had typed: “{text}”": "La página cambió, y puede que su texto no se haya guardado. Había escrito: «{text}»",
  "text: This page is finding out whether this was saved.": "La página está comprobando si esto se guardó.",
  "text: This page is out of date. Please reload it.": "La página está desactualizada. Vuelva a cargarla.",
  "text: This request has already been delivered.": "Esta solicitud ya se entregó.",
  "text: This request has been withdrawn.": "Esta solicitud se retiró.",
  "text: This request is already open.": "Esta solicitud ya está abierta.",
  "text: This request stays on its trip's record.": "Esta solicitud queda en el registro de su viaje.",
  "text: This site can't send email yet.": "Este sitio todavía no puede enviar correos.",
  "text: This site has no room to save that. Please try again later.": "El sitio no tiene espacio para guardar eso. Intente más tarde.",
  "text: This wasn't saved. Please send it again.": "Esto no se guardó. Envíelo otra vez.",
  "text: This wasn't sent, because what you sent before may have been saved.": "Esto no se envió, porque puede que se haya guardado lo que envió antes.",
  "text: This wasn't sent, because you've continued it in another tab.": "Esto no se envió, porque lo continuó en otra pestaña.",
  "text: Those details don't match an account.": "Esos datos no corresponden a ninguna cuenta.",
  "text: Use theirs": "Usar el otro cambio",
  "text: Waiting for the server. Please keep this page open.": "Esperando al servidor. Deje la página abierta.",
  "text: What you had typed here has been put back.": "Se recuperó lo que había escrito aquí.",
  "text: Write a message of up to 1,000 characters.": "Escriba un mensaje de 1000 caracteres como máximo.",
  "text: You aren't allowed to do that.": "No tiene permiso para hacer eso.",
  "text: You don't have enough storage left for that.": "No le queda espacio suficiente para eso.",
  "text: You need an invitation to join.": "Necesita una invitación para registrarse.",
  "text: You removed a row.": "Usted quitó una fila.",
  "text: You sign in with your organization's account, so you can't add another way to sign in.": "Usted ingresa con la cuenta de su organización, así que no puede agregar otra forma de ingresar.",
  "text: You typed this earlier, and it hasn't been saved.": "Usted escribió esto antes, y no se ha guardado.",
  "text: You typed this in another tab, and it hasn't been saved.": "Usted escribió esto en otra pestaña, y no se ha guardado.",
  "text: You're signed in now. Please try again.": "Ya ingresó. Intente otra vez.",
  "text: You're signed out on this device. Waiting for the server.": "Cerró la sesión en este equipo. Esperando al servidor.",
  "text: You've already been invited. To choose a password, open the link in your invitation. If that's lost or has expired, ask to be invited again.": "Ya tiene una invitación. Para elegir una contraseña, abra el enlace que recibió. Si lo perdió o ya venció, pida otra invitación.",
  "text: You've made too many changes today. Please try again tomorrow.": "Hizo demasiados cambios hoy. Intente otra vez mañana.",
  "text: Your account has been created. Please sign in.": "Se creó su cuenta. Ya puede ingresar.",
  "text: Your account may have been created. If you can't sign in, try again.": "Puede que su cuenta se haya creado. Si no puede ingresar, intente otra vez.",
  "text: Your earlier try may have been saved, so this one wasn't sent. Please check, and try again if you still need to.": "Puede que su intento anterior se haya guardado, así que este no se envió. Revíselo, e intente otra vez si hace falta.",
  "text: Your earlier try was saved, so this one wasn't sent. Please check.": "Su intento anterior se guardó, así que este no se envió. Revíselo.",
  "text: Your last change may not have been saved before you left. Please check.": "Puede que su último cambio no se haya guardado antes de salir. Revíselo.",
  "text: Your last change wasn't saved before you left.": "Su último cambio no se guardó antes de salir.",
  "text: {reason} An earlier try may have been saved, so please check.": "{reason} Puede que un intento anterior se haya guardado. Revíselo.",
  "text: {row} changed while you were editing, and you've removed it.": "{row} cambió mientras usted editaba, y usted la quitó.",
  "text: {row} was removed while you were editing, and you've changed it.": "{row} se eliminó mientras usted editaba, y tiene cambios suyos."
}
